{
  "setup": {
    "width_px": 1920,
    "height_px": 1080,
    "width_cm": 53.1,
    "height_cm": 29.9,
    "distance_cm": 65.0,
    "error_degrees": 0.50,
    "sideways_cm": 1.0,
    "lean_cm": 2.0,
    "follows_head": false
  },
  "rotations": [
    {
      "rotation": 1,
      "targets": [
        {
          "position": 0,
          "label": "start cross",
          "name": "+",
          "kind": "cross",
          "stimulus": {
            "left": 950,
            "top": 530,
            "right": 971,
            "bottom": 550
          },
          "region": {
            "left": 891,
            "top": 471,
            "right": 1030,
            "bottom": 609
          },
          "eccentricity_deg": 0.00,
          "width_deg": 0.51,
          "height_deg": 0.49,
          "off_screen": false,
          "overlaps_with": []
        },
        {
          "position": 1,
          "label": "candy #1",
          "name": "candy ",
          "kind": "word",
          "stimulus": {
            "left": 1025,
            "top": 242,
            "right": 1205,
            "bottom": 302
          },
          "region": {
            "left": 967,
            "top": 174,
            "right": 1272,
            "bottom": 365
          },
          "font_px": 50,
          "eccentricity_deg": 7.51,
          "width_deg": 4.34,
          "height_deg": 1.44,
          "off_screen": false,
          "overlaps_with": [
            "candlestick"
          ]
        },
        {
          "position": 2,
          "label": "pear",
          "name": "pear",
          "kind": "box",
          "stimulus": {
            "left": 877,
            "top": 766,
            "right": 1043,
            "bottom": 933
          },
          "region": {
            "left": 816,
            "top": 703,
            "right": 1104,
            "bottom": 1005
          },
          "eccentricity_deg": 7.51,
          "width_deg": 4.01,
          "height_deg": 4.00,
          "off_screen": false,
          "overlaps_with": []
        },
        {
          "position": 3,
          "label": "candlestick",
          "name": "candlestick",
          "kind": "word",
          "stimulus": {
            "left": 635,
            "top": 241,
            "right": 976,
            "bottom": 303
          },
          "region": {
            "left": 566,
            "top": 173,
            "right": 1035,
            "bottom": 366
          },
          "font_px": 51,
          "eccentricity_deg": 7.50,
          "width_deg": 8.21,
          "height_deg": 1.49,
          "off_screen": false,
          "overlaps_with": [
            "candy #1"
          ]
        }
      ]
    },
    {
      "rotation": 2,
      "targets": [
        {
          "position": 0,
          "label": "start cross",
          "name": "+",
          "kind": "cross",
          "stimulus": {
            "left": 950,
            "top": 530,
            "right": 971,
            "bottom": 550
          },
          "region": {
            "left": 891,
            "top": 471,
            "right": 1030,
            "bottom": 609
          },
          "eccentricity_deg": 0.00,
          "width_deg": 0.51,
          "height_deg": 0.49,
          "off_screen": false,
          "overlaps_with": []
        },
        {
          "position": 1,
          "label": "candlestick",
          "name": "candlestick",
          "kind": "word",
          "stimulus": {
            "left": 944,
            "top": 241,
            "right": 1285,
            "bottom": 303
          },
          "region": {
            "left": 885,
            "top": 173,
            "right": 1354,
            "bottom": 366
          },
          "font_px": 51,
          "eccentricity_deg": 7.50,
          "width_deg": 8.21,
          "height_deg": 1.49,
          "off_screen": false,
          "overlaps_with": [
            "pear"
          ]
        },
        {
          "position": 2,
          "label": "candy #1",
          "name": "candy ",
          "kind": "word",
          "stimulus": {
            "left": 870,
            "top": 819,
            "right": 1050,
            "bottom": 879
          },
          "region": {
            "left": 808,
            "top": 754,
            "right": 1112,
            "bottom": 949
          },
          "font_px": 50,
          "eccentricity_deg": 7.50,
          "width_deg": 4.35,
          "height_deg": 1.44,
          "off_screen": false,
          "overlaps_with": []
        },
        {
          "position": 3,
          "label": "pear",
          "name": "pear",
          "kind": "box",
          "stimulus": {
            "left": 722,
            "top": 189,
            "right": 888,
            "bottom": 355
          },
          "region": {
            "left": 656,
            "top": 119,
            "right": 947,
            "bottom": 417
          },
          "eccentricity_deg": 7.51,
          "width_deg": 4.00,
          "height_deg": 3.99,
          "off_screen": false,
          "overlaps_with": [
            "candlestick"
          ]
        }
      ]
    },
    {
      "rotation": 3,
      "targets": [
        {
          "position": 0,
          "label": "start cross",
          "name": "+",
          "kind": "cross",
          "stimulus": {
            "left": 950,
            "top": 530,
            "right": 971,
            "bottom": 550
          },
          "region": {
            "left": 891,
            "top": 471,
            "right": 1030,
            "bottom": 609
          },
          "eccentricity_deg": 0.00,
          "width_deg": 0.51,
          "height_deg": 0.49,
          "off_screen": false,
          "overlaps_with": []
        },
        {
          "position": 1,
          "label": "pear",
          "name": "pear",
          "kind": "box",
          "stimulus": {
            "left": 1032,
            "top": 189,
            "right": 1198,
            "bottom": 355
          },
          "region": {
            "left": 973,
            "top": 119,
            "right": 1264,
            "bottom": 417
          },
          "eccentricity_deg": 7.51,
          "width_deg": 4.00,
          "height_deg": 3.99,
          "off_screen": false,
          "overlaps_with": []
        },
        {
          "position": 2,
          "label": "candlestick",
          "name": "candlestick",
          "kind": "word",
          "stimulus": {
            "left": 787,
            "top": 818,
            "right": 1134,
            "bottom": 881
          },
          "region": {
            "left": 723,
            "top": 753,
            "right": 1198,
            "bottom": 951
          },
          "font_px": 52,
          "eccentricity_deg": 7.51,
          "width_deg": 8.37,
          "height_deg": 1.51,
          "off_screen": false,
          "overlaps_with": []
        },
        {
          "position": 3,
          "label": "candy #1",
          "name": "candy ",
          "kind": "word",
          "stimulus": {
            "left": 715,
            "top": 242,
            "right": 895,
            "bottom": 302
          },
          "region": {
            "left": 648,
            "top": 174,
            "right": 953,
            "bottom": 365
          },
          "font_px": 50,
          "eccentricity_deg": 7.51,
          "width_deg": 4.34,
          "height_deg": 1.44,
          "off_screen": false,
          "overlaps_with": []
        }
      ]
    }
  ]
}