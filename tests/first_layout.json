{"catalog":{"suppliers":{"Slow":{"minimum":3000,"lead_days":7,"prices":{"dune":900}},"Quick":{"minimum":5000,"lead_days":2,"prices":{"emma":800}}}},"items":[{"request":"a","customer":"Ann","isbn":"emma","promised":7,"place":{"closed":"received"}},{"request":"a","customer":"Ann","isbn":"emma","promised":7,"place":{"in_basket":{"supplier":"Quick","price":800,"lead_days":2}}},{"request":"b","customer":"Bo","isbn":"dune","promised":12,"place":{"on_order":{"order":1,"supplier":"Slow","is_canceled":true}}},{"request":"c","customer":"Cy","isbn":"emma","promised":30,"place":{"closed":"canceled"}}],"orders":[{"number":1,"supplier":"Slow","placed":0,"expected":7,"reason":"topped_up","requested":[{"isbn":"emma","price":600,"quantity":2},{"isbn":"dune","price":900,"quantity":1}],"stock":[{"line":{"isbn":"emma","price":600,"quantity":2},"received":0,"unavailable":2}],"total":3300}],"wishes":{"emma":5},"budget":2500}
