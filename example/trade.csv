year,code,value
2020,090111,120.50
2020,440710,300
2020,440791,41
2020,440799,18
2020,844332,210
2020,851712,900
2020,851721,15
2021,090111,131.25
2021,440710,340
2021,440791,44
2021,440799,17
2021,844332,228
2021,851712,960
2022,090111,150
2022,440711,250
2022,440719,105
2022,440798,19
2022,844332,220
2022,851713,930
2022,851714,70
2023,090111,149.75
2023,440711,255
2023,440719,110
2023,440791,39
2023,440798,21
2023,844332,205
2023,851713,1010
2023,851714,45
2023,851721,88
