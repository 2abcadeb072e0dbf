model,calendar
CanESM5,365_day
MIROC6,gregorian
UKESM1-0-LL,360_day
