Brazil
Japan
Chile
Ghana
Iran
