# A made-up listing of two data nodes and a disk. The disk lacks 2010, and its 2011 is out of date.
https://far/v20190429/tas_Amon_CanESM5_historical_r1i1p1f1_gn_200901-200912.nc
https://far/v20190429/tas_Amon_CanESM5_historical_r1i1p1f1_gn_201001-201012.nc
https://far/v20200115/tas_Amon_CanESM5_historical_r1i1p1f1_gn_201101-201112.nc
https://near/v20190429/tas_Amon_CanESM5_historical_r1i1p1f1_gn_200901-200912.nc
https://near/v20190429/tas_Amon_CanESM5_historical_r1i1p1f1_gn_201001-201012.nc
/data/v20190429/tas_Amon_CanESM5_historical_r1i1p1f1_gn_200901-200912.nc
/data/v20190429/tas_Amon_CanESM5_historical_r1i1p1f1_gn_201101-201112.nc
