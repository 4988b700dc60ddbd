{"products":[[2,{"id":2,"name":"Rice","local_names":[],"brand":"Aa","kind":"Rice","size":{"amount":1000,"measure":"weight"},"packaging":"box","price":200,"diet":{"marks":[]},"weekly_orders":0}],[3,{"id":3,"name":"Rice","local_names":[],"brand":"Aa","kind":"Rice","size":{"amount":500,"measure":"weight"},"packaging":"box","price":100,"diet":{"marks":[]},"weekly_orders":0}]],"depots":[{"id":1,"name":"Main depot","stock":[[2,3],[3,8]]}],"swaps":[[{"original":2,"stand_in":3},{"ruling":"forbidden","note":""}]],"delisted_brands":[],"batches":[[1,{"sent":{"answers":[{"fill":{"line":{"order":"A","product":2,"packs":2,"needs":[],"takes_stand_ins":true},"own":2},"reasons":[]}],"picks":[[2,{"packs":2,"left":3}]],"products":[[2,{"id":2,"name":"Rice","local_names":[],"brand":"Aa","kind":"Rice","size":{"amount":1000,"measure":"weight"},"packaging":"box","price":200,"diet":{"marks":[]},"weekly_orders":0}]]}}]],"settings":{"limits":{"less":10,"more":50,"dearer":25},"popular_from":100},"next_id":4}
