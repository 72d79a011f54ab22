{"containers":[{"length":12032,"width":2352,"height":2698,"payload":26500000}],
 "pieces":[
  {"name":"bed","quantity":25,"cartons":[
   {"name":"headboard","length":1680,"width":1150,"height":120,"weight":32000,"max_load":250000,"orientations":["lwh","wlh","lhw","hlw"]},
   {"name":"rails","length":2080,"width":260,"height":140,"weight":18000,"max_load":300000},
   {"name":"slats","length":1560,"width":300,"height":110,"weight":12000,"max_load":200000}]},
  {"name":"table","quantity":20,"cartons":[
   {"name":"top","length":1860,"width":960,"height":110,"weight":42000,"max_load":200000,"orientations":["lwh","wlh","lhw","hlw"]},
   {"name":"legs","length":780,"width":320,"height":220,"weight":12000,"max_load":150000}]},
  {"name":"chair","quantity":100,"cartons":[
   {"name":"chair","length":560,"width":520,"height":920,"weight":8000,"max_load":30000}]},
  {"name":"sofa","quantity":12,"cartons":[
   {"name":"sofa","length":2150,"width":930,"height":720,"weight":58000,"max_load":70000,"orientations":["lwh","wlh","whl","hwl"]}]},
  {"name":"wardrobe","quantity":15,"cartons":[
   {"name":"sides","length":2080,"width":620,"height":130,"weight":44000,"max_load":350000,"orientations":["lwh","wlh","lhw","hlw"]},
   {"name":"doors","length":2020,"width":520,"height":110,"weight":35000,"max_load":250000,"orientations":["lwh","wlh","lhw","hlw"]},
   {"name":"mirror","length":1700,"width":480,"height":60,"weight":14000,"max_load":0,"orientations":["lhw","hlw"]}]},
  {"name":"nightstand","quantity":50,"cartons":[
   {"name":"nightstand","length":520,"width":450,"height":590,"weight":16000,"max_load":80000}]},
  {"name":"sideboard","quantity":10,"cartons":[
   {"name":"sideboard","length":1660,"width":510,"height":860,"weight":62000,"max_load":120000}]}]}
