rotation,position_1,position_2,position_3,overlaps,label_1,label_2,label_3
1,candy ,pear,candlestick,candy #1 & candlestick,candy #1,pear,candlestick
2,candlestick,candy ,pear,candlestick & pear,candlestick,candy #1,pear
3,pear,candlestick,candy ,,pear,candlestick,candy #1
