[
  {
    "country_code": "1", "regions": ["US", "CA"], "exit_prefix": "011", "domestic_prefix": "1",
    "patterns": [
      {"digits": "[2-9]xx-[2-9]xx-xxxx", "national": "(xxx) xxx-xxxx", "local": "xxx-xxxx"},
      {"digits": "212-[2-9]xx-xxxx", "national": "(xxx) xxx-xxxx"},
      {"digits": "800-[2-9]xx-xxxx", "national": "1-xxx-xxx-xxxx"}
    ]
  },
  {
    "country_code": "44", "regions": ["GB"], "exit_prefix": "00", "domestic_prefix": "0",
    "extension_label": " x",
    "patterns": [
      {"digits": "[1-3]xx xxx xxxx"},
      {"digits": "2x xxxx xxxx", "local": "xxxx xxxx"},
      {"digits": "7xxx xxxxxx"}
    ]
  },
  {
    "country_code": "33", "regions": ["FR"], "exit_prefix": "00", "domestic_prefix": "0",
    "extension_label": " poste ",
    "patterns": [{"digits": "[1-9] xx xx xx xx"}]
  },
  {
    "country_code": "49", "regions": ["DE"], "exit_prefix": "00", "domestic_prefix": "0",
    "patterns": [{"digits": "30 xxxxx???", "local": "xxxxx???"}]
  },
  {
    "country_code": "39", "regions": ["IT"], "exit_prefix": "00",
    "patterns": [{"digits": "0[26] xxxx xxxx"}, {"digits": "3xx xxx xxxx"}]
  },
  {
    "country_code": "7", "regions": ["RU", "KZ"], "exit_prefix": "810", "domestic_prefix": "8",
    "patterns": [{"digits": "[3-9]xx xxx-xx-xx", "national": "8 (xxx) xxx-xx-xx"}]
  }
]
