code,parent,name
all,,All industries
goods,all,Goods
farms,goods,Farms
mills,goods,Mills
services,all,Services
cafes,services,Cafes
shops,services,Shops
