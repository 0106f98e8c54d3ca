# A European qualifying draw. It's an illustration, modeled on the draws for Euro 2020 and 2024.
groups: A, B, C, D, E, F, G, H, I, J

pot 1:
  Switzerland
  Portugal
  Netherlands
  England
  Belgium
  France
  Spain
  Italy
  Croatia
  Poland

pot 2:
  Germany
  Iceland
  Bosnia and Herzegovina
  Ukraine
  Denmark
  Sweden
  Austria
  Wales
  Czechia
  Hungary

pot 3:
  Slovakia
  Türkiye
  Republic of Ireland
  Northern Ireland
  Scotland
  Norway
  Serbia
  Finland
  Bulgaria
  Israel

pot 4:
  Romania
  Greece
  Albania
  Montenegro
  Cyprus
  Estonia
  Slovenia
  Lithuania
  Georgia
  Armenia

pot 5:
  North Macedonia
  Kosovo
  Belarus
  Luxembourg
  Azerbaijan
  Kazakhstan
  Moldova
  Gibraltar
  Faroe Islands
  Latvia

# Political clashes
different groups: Armenia, Azerbaijan
different groups: Spain, Gibraltar
different groups: Ukraine, Belarus
different groups: Kosovo, Serbia
different groups: Kosovo, Bosnia and Herzegovina

# The Nations League finalists need groups that leave them free dates.
only Switzerland: A, B, C, D, E
only Portugal: A, B, C, D, E
only Netherlands: A, B, C, D, E
only England: A, B, C, D, E

# Winter venues
set Winter: Belarus, Estonia, Faroe Islands, Finland, Iceland, Latvia, Lithuania, Norway, Ukraine
limit Winter per group: at most 2
set Hard winter: Faroe Islands, Iceland
limit Hard winter per group: at most 1

# Travel
long trip Kazakhstan: England, France, Iceland, Portugal, Spain, Wales
long trip Kazakhstan: Northern Ireland, Republic of Ireland, Scotland
long trip Azerbaijan: Iceland, Portugal, Republic of Ireland, Spain
long trip Iceland: Armenia, Cyprus, Georgia, Israel
long trip Portugal: Armenia, Georgia
long trip Faroe Islands: Cyprus, Israel
