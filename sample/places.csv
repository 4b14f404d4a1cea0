place,station,zone
Bergen,ENBR,Europe/Oslo
