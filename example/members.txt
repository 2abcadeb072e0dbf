# A made-up listing. CanESM5 has two complete members, and MIROC6 has none.
v20190429/tas_Amon_CanESM5_historical_r1i1p1f1_gn_185001-201412.nc
v20190429/pr_Amon_CanESM5_historical_r1i1p1f1_gn_185001-201412.nc
v20190429/tas_Amon_CanESM5_ssp585_r1i1p1f1_gn_201501-210012.nc
v20190429/tas_Amon_CanESM5_historical_r2i1p1f1_gn_185001-201412.nc
v20190429/pr_Amon_CanESM5_historical_r2i1p1f1_gn_185001-201412.nc
v20190429/tas_Amon_CanESM5_ssp585_r2i1p1f1_gn_201501-210012.nc
v20190429/pr_Amon_CanESM5_ssp585_r2i1p1f1_gn_201501-210012.nc
v20190429/tas_Amon_CanESM5_historical_r10i1p1f1_gn_185001-201412.nc
v20190429/pr_Amon_CanESM5_historical_r10i1p1f1_gn_185001-201412.nc
v20190429/tas_Amon_CanESM5_ssp585_r10i1p1f1_gn_201501-210012.nc
v20190429/pr_Amon_CanESM5_ssp585_r10i1p1f1_gn_201501-210012.nc
v20191016/tas_Amon_MIROC6_historical_r1i1p1f1_gn_185001-201412.nc
v20191016/pr_Amon_MIROC6_historical_r1i1p1f1_gn_185001-201412.nc
v20191016/tas_Amon_MIROC6_ssp585_r1i1p1f1_gn_201501-209912.nc
v20191016/pr_Amon_MIROC6_ssp585_r1i1p1f1_gn_201501-210012.nc
