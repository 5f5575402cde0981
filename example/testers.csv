id,status
ann,protected
bob,existing
cleo,existing
dev,existing
eli,existing
fay,existing
gus,existing
hana,new
ivan,new
jo,existing
