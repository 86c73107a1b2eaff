code,parent,name
state,,The state
ash,state,Ash County
birch,state,Birch County
cedar,state,Cedar County
