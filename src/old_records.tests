// Records from earlier versions of the program.

// The program saved this before drawers had a corner.
pub const without_corners = """
  \{"job":\{"margins":\{"clearance":0,"wall":100,"finger":100},"drawers":[\{"name":"Only","width":90000,
  "length":60000,"layers":[10000]}],"items":[\{"name":"Key","outline":\{"corners":[\{"x":0,"y":0},
  \{"x":50000,"y":0},\{"x":50000,"y":10000},\{"x":0,"y":10000}]},"balance":\{"x":25000,"y":5000},
  "thickness":3000,"quantity":1,"sharp":[]}]},"pockets":[\{"number":1,"item":0,"drawer":0,"layers":1,
  "shape":\{"outline":\{"corners":[\{"x":200,"y":390},\{"x":50200,"y":390},\{"x":50200,"y":10390},
  \{"x":200,"y":10390}]},"balance":\{"x":25200,"y":5390},"notch":\{"x":25201,"y":243},
  "cut":\{"corners":[\{"x":109,"y":390},\{"x":150,"y":313},\{"x":250,"y":290},\{"x":24850,"y":290},
  \{"x":24950,"y":269},\{"x":25096,"y":140},\{"x":25200,"y":100},\{"x":25400,"y":247},\{"x":25550,
  "y":290},\{"x":50200,"y":295},\{"x":50266,"y":340},\{"x":50300,"y":440},\{"x":50295,"y":10390},
  \{"x":50250,"y":10456},\{"x":50100,"y":10490},\{"x":200,"y":10478},\{"x":130,"y":10440},\{"x":100,
  "y":10340}]},"sharp":[],"lie":"tidy"},"status":"new"}],"last_number":1}
  """

// The program saved this before it allowed for sliding.
pub const with_sliding_blade = """
  \{"job":\{"margins":\{"clearance":1000,"wall":6000,"finger":18000},"drawers":[\{"name":"Top",
  "width":400000,"length":300000,"layers":[10000],"corner":0}],"items":[\{"name":"Blade",
  "outline":\{"corners":[\{"x":0,"y":3000},\{"x":5000,"y":3000},\{"x":5000,"y":0},\{"x":100000,
  "y":0},\{"x":100000,"y":10000},\{"x":5000,"y":10000},\{"x":5000,"y":7000},\{"x":0,"y":7000}]},
  "balance":\{"x":51469,"y":5000},"thickness":2000,"quantity":1,"sharp":[\{"from":\{"x":5000,"y":0},
  "to":\{"x":100000,"y":0}},\{"from":\{"x":100000,"y":0},"to":\{"x":100000,"y":10000}},
  \{"from":\{"x":100000,"y":10000},"to":\{"x":5000,"y":10000}}]}]},"pockets":[\{"number":1,"item":0,
  "drawer":0,"layers":1,"shape":\{"outline":\{"corners":[\{"x":24061,"y":16572},\{"x":29061,
  "y":16572},\{"x":29061,"y":13572},\{"x":124061,"y":13572},\{"x":124061,"y":23572},\{"x":29061,
  "y":23572},\{"x":29061,"y":20572},\{"x":24061,"y":20572}]},"balance":\{"x":75530,"y":18572},
  "notch":\{"x":15097,"y":15087},"cut":\{"corners":[\{"x":6000,"y":15087},\{"x":6026,"y":14427},
  \{"x":6153,"y":13437},\{"x":6300,"y":12777},\{"x":6623,"y":11787},\{"x":6993,"y":10962},
  \{"x":7362,"y":10302},\{"x":7837,"y":9611},\{"x":8497,"y":8834},\{"x":9157,"y":8203},\{"x":9817,
  "y":7682},\{"x":10477,"y":7256},\{"x":11302,"y":6820},\{"x":11962,"y":6549},\{"x":12952,"y":6249},
  \{"x":13612,"y":6114},\{"x":14767,"y":6000},\{"x":15427,"y":6001},\{"x":16417,"y":6088},
  \{"x":21037,"y":6848},\{"x":22687,"y":7154},\{"x":23842,"y":7526},\{"x":24337,"y":7742},
  \{"x":24997,"y":8088},\{"x":25822,"y":8620},\{"x":26287,"y":8982},\{"x":27157,"y":9807},
  \{"x":27584,"y":10302},\{"x":28462,"y":11433},\{"x":28957,"y":11881},\{"x":29338,"y":12117},
  \{"x":29782,"y":12308},\{"x":30112,"y":12400},\{"x":30607,"y":12467},\{"x":123997,"y":12475},
  \{"x":124327,"y":12518},\{"x":124492,"y":12575},\{"x":124805,"y":12777},\{"x":125042,"y":13107},
  \{"x":125140,"y":13437},\{"x":125149,"y":23667},\{"x":125060,"y":23997},\{"x":124822,"y":24354},
  \{"x":124492,"y":24569},\{"x":124327,"y":24631},\{"x":123997,"y":24669},\{"x":30607,"y":24672},
  \{"x":29287,"y":24672},\{"x":28792,"y":24625},\{"x":28493,"y":24492},\{"x":27967,"y":24122},
  \{"x":27472,"y":23864},\{"x":26977,"y":23709},\{"x":26317,"y":23633},\{"x":25842,"y":23667},
  \{"x":25327,"y":23789},\{"x":23512,"y":24552},\{"x":22357,"y":24879},\{"x":21202,"y":25045},
  \{"x":20542,"y":25075},\{"x":19882,"y":25054},\{"x":18892,"y":24940},\{"x":14107,"y":24147},
  \{"x":12787,"y":23886},\{"x":11797,"y":23561},\{"x":11137,"y":23273},\{"x":10348,"y":22842},
  \{"x":9487,"y":22245},\{"x":8670,"y":21522},\{"x":8002,"y":20772},\{"x":7470,"y":20037},
  \{"x":6915,"y":19047},\{"x":6562,"y":18222},\{"x":6259,"y":17232},\{"x":6073,"y":16242}]},
  "sharp":[\{"from":\{"x":29061,"y":13572},"to":\{"x":124061,"y":13572}},\{"from":\{"x":124061,
  "y":13572},"to":\{"x":124061,"y":23572}},\{"from":\{"x":124061,"y":23572},"to":\{"x":29061,
  "y":23572}}],"lie":"tidy"},"status":"new"}],"last_number":1}
  """

// Before names were checked, a run could save one like this. It can't be kept.
pub const with_twin_drawers = """
  \{"job": \{"margins": \{"clearance": 1000, "wall": 6000, "finger": 18000}, "items": [],
   "drawers": [
    \{"name": "Top", "width": 300000, "length": 200000, "layers": [6350, 6350, 10000], "corner": 0},
    \{"name": "Top", "width": 300000, "length": 200000, "layers": [6350, 6350, 10000], "corner": 0}]},
   "pockets": [], "last_number": 0}
  """
