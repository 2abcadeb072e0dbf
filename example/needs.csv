experiment,table,variable,from,to
historical,Amon,tas,1995,2014
historical,Amon,pr,1995,2014
ssp585,Amon,tas,2015,2100
ssp585,Amon,pr,2015,2100
