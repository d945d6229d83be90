{"journals":[
  {"level":"first","number":9999,"shift":4,"columns":[],"moves":[
    {"leg":[{"x":105600,"y":108300}]},{"leg":[{"x":116300,"y":76800}]},"give_up"]},
  {"level":"breeze","number":9999,"shift":3,"moves":[
    {"leg":[{"x":76500,"y":110200}]},{"leg":[{"x":107200,"y":101200}]}],
   "columns":[
    {"foot":{"x":76500,"y":110200},"top":{"x":107200,"y":101200}},
    {"foot":{"x":131600,"y":47500},"top":{"x":164200,"y":29700}}]},
  {"level":"cross_country","number":9999,"shift":6,"moves":[
    {"leg":[{"x":56400,"y":67100}]},{"leg":[{"x":76200,"y":57100}]}],
   "columns":[
    {"foot":{"x":56400,"y":67100},"top":{"x":76200,"y":57100}},
    {"foot":{"x":116500,"y":23500},"top":{"x":139900,"y":16500}},
    {"foot":{"x":172700,"y":65000},"top":{"x":201000,"y":50200}}]},
  {"level":"fickle","number":9999,"shift":2,"moves":[
    {"leg":[{"x":35400,"y":24800}]},{"leg":[{"x":36300,"y":50100}]}],
   "columns":[
    {"foot":{"x":35400,"y":24800},"top":{"x":36300,"y":50100}},
    {"foot":{"x":94100,"y":43600},"top":{"x":86200,"y":61200}},
    {"foot":{"x":136500,"y":88900},"top":{"x":154100,"y":115100}}]}
]}
