district,region
Lakeside,Lowlands
Southgate,Lowlands
Hillside,Uplands
