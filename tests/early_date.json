{"catalog":{"suppliers":{"A":{"stet_version":2,"minimum":5000,"lead_days":5,"fee":900,"prices":{"y":[1000,1000]},"reported":{}}}},"items":[{"request":"Ada","customer":"Ada","isbn":"y","promised":5,"place":{"on_order":{"order":1,"supplier":"A","is_canceled":false}}},{"request":"Ben","customer":"Ben","isbn":"y","promised":2,"place":{"on_order":{"order":1,"supplier":"A","is_canceled":false}}}],"orders":[{"number":1,"supplier":"A","placed":0,"expected":5,"reason":"promise_due","requested":[{"isbn":"y","price":1000,"quantity":2}],"stock":[],"total":2000,"shipping":900}],"wishes":{},"budget":0,"answers":[],"has_answers":true}
