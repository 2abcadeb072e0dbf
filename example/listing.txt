# A made-up listing. Each model has something to report.
v20190429/tas_day_CanESM5_historical_r1i1p1f1_gn_19900101-19991231.nc
v20190429/tas_day_CanESM5_historical_r1i1p1f1_gn_20010101-20141231.nc
v20191016/tas_day_MIROC6_historical_r1i1p1f1_gn_19900101-19991230.nc
v20191016/tas_day_MIROC6_historical_r1i1p1f1_gn_20000101-20000230.nc
v20190627/tas_day_UKESM1-0-LL_historical_r1i1p1f2_gn_19500101-20141230.nc
v20200115/tas_day_UKESM1-0-LL_historical_r1i1p1f2_gn_20000101-20000230.nc
