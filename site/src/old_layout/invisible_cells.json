{"setup":{"width_px":1920,"height_px":1080,"width_cm":53.1,"height_cm":29.9,"distance_cm":65.0,"error_degrees":0.50,"sideways_cm":1.0,"lean_cm":2.0,"follows_head":false},"start":{"right":0.0,"up":0.0},"rings":[6.0],"items":[{"id":1,"name":"target","shape":{"word":{"pixels":60}},"place":{"ring":0,"direction":45.0}},{"id":2,"name":"cohort","shape":{"word":{"pixels":60}},"place":{"ring":0,"direction":135.0}},{"id":3,"name":"rhyme","shape":{"word":{"pixels":60}},"place":{"ring":0,"direction":225.0}},{"id":4,"name":"unrelated","shape":{"word":{"pixels":60}},"place":{"ring":0,"direction":315.0}}],"sets":{"names":["­"],"columns":[{"item_id":1,"cells":[{"name":"‎"}]}]}}