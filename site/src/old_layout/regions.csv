rotation,position,label,name,kind,left,top,right,bottom,region_left,region_top,region_right,region_bottom,font_px,eccentricity_deg,width_deg,height_deg,off_screen,overlaps_with
1,0,start cross,+,cross,950,530,971,550,891,471,1030,609,,0.00,0.51,0.49,false,
1,1,candy #1,candy ,word,1025,242,1205,302,967,174,1272,365,50,7.51,4.34,1.44,false,candlestick
1,2,pear,pear,box,877,766,1043,933,816,703,1104,1005,,7.51,4.01,4.00,false,
1,3,candlestick,candlestick,word,635,241,976,303,566,173,1035,366,51,7.50,8.21,1.49,false,candy #1
2,0,start cross,+,cross,950,530,971,550,891,471,1030,609,,0.00,0.51,0.49,false,
2,1,candlestick,candlestick,word,944,241,1285,303,885,173,1354,366,51,7.50,8.21,1.49,false,pear
2,2,candy #1,candy ,word,870,819,1050,879,808,754,1112,949,50,7.50,4.35,1.44,false,
2,3,pear,pear,box,722,189,888,355,656,119,947,417,,7.51,4.00,3.99,false,candlestick
3,0,start cross,+,cross,950,530,971,550,891,471,1030,609,,0.00,0.51,0.49,false,
3,1,pear,pear,box,1032,189,1198,355,973,119,1264,417,,7.51,4.00,3.99,false,
3,2,candlestick,candlestick,word,787,818,1134,881,723,753,1198,951,52,7.51,8.37,1.51,false,
3,3,candy #1,candy ,word,715,242,895,302,648,174,953,365,50,7.51,4.34,1.44,false,
