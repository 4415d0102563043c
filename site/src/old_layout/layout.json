{"setup":{"width_px":1920,"height_px":1080,"width_cm":53.1,"height_cm":29.9,"distance_cm":65.0,"error_degrees":0.50,"sideways_cm":1.0,"lean_cm":2.0,"follows_head":false},"start":{"right":0.0,"up":0.0},"rings":[7.5],"items":[{"id":1,"name":"candy ","shape":{"word":{"pixels":60}},"place":{"ring":0,"direction":30.0}},{"id":2,"name":"candlestick","shape":{"word":{"degrees":1.50}},"place":{"ring":0,"direction":330.0}},{"id":3,"name":"pear","shape":{"box":[{"degrees":4.00},{"degrees":4.00}]},"place":{"ring":0,"direction":180.0}}]}