year,flow,partner,code,value,net kg
2021,import,Canada,440710,240,600
2021,import,Finland,440710,100,250
2021,import,World,440710,340,850
2021,import,Finland,851712,960,
2021,import,World,851712,960,
2021,import,World,TOTAL,1300,850
2021,export,Canada,090111,30,12
2022,import,Canada,440711,250,610
2022,import,Finland,440719,105,260
2022,import,Finland,851713,930,3
2022,import,Canada,TOTAL,250,610
2022,export,Canada,090111,35,14
2022,export,Canada,851712,5,1
