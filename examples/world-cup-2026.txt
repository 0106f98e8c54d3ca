# The 2026 World Cup.
groups: A, B, C, D, E, F, G, H, I, J, K, L

region UEFA: 1 to 2
region AFC, CAF, CONCACAF, CONMEBOL, OFC: at most 1

pot 1:
  Mexico (CONCACAF)
  Canada (CONCACAF)
  United States (CONCACAF)
  Spain (UEFA)
  Argentina (CONMEBOL)
  France (UEFA)
  England (UEFA)
  Brazil (CONMEBOL)
  Portugal (UEFA)
  Netherlands (UEFA)
  Belgium (UEFA)
  Germany (UEFA)

pot 2:
  Croatia (UEFA)
  Morocco (CAF)
  Colombia (CONMEBOL)
  Uruguay (CONMEBOL)
  Switzerland (UEFA)
  Japan (AFC)
  Senegal (CAF)
  Iran (AFC)
  South Korea (AFC)
  Ecuador (CONMEBOL)
  Austria (UEFA)
  Australia (AFC)

pot 3:
  Norway (UEFA)
  Panama (CONCACAF)
  Egypt (CAF)
  Algeria (CAF)
  Scotland (UEFA)
  Paraguay (CONMEBOL)
  Tunisia (CAF)
  Ivory Coast (CAF)
  Uzbekistan (AFC)
  Qatar (AFC)
  Saudi Arabia (AFC)
  South Africa (CAF)

pot 4:
  Jordan (AFC)
  Cape Verde (CAF)
  Ghana (CAF)
  Curaçao (CONCACAF)
  Haiti (CONCACAF)
  New Zealand (OFC)
  UEFA play-off A (UEFA)
  UEFA play-off B (UEFA)
  UEFA play-off C (UEFA)
  UEFA play-off D (UEFA)
  FIFA play-off 1 (CAF, CONCACAF, OFC)
  FIFA play-off 2 (AFC, CONCACAF, CONMEBOL)

host Mexico: A
host Canada: B
host United States: D

half Left: D, E, F, G, H, I
half Right: A, B, C, J, K, L
opposite halves: Spain, Argentina
opposite halves: France, England

quarter Q1: E, F, I
quarter Q2: D, G, H
quarter Q3: A, C, L
quarter Q4: B, J, K
different quarters: Spain, Argentina, France, England
