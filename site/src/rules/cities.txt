LIS Lisbon
OPO Porto
MAD Madrid
BCN Barcelona
SVQ Seville
NCE Nice
CDG Paris
LYS Lyon
GVA Geneva
ZRH Zurich
MXP Milan
VCE Venice
FCO Rome
NAP Naples
PMO Palermo
MLA Malta
ATH Athens
SPU Split
TIA Tirana
SOF Sofia
IST Istanbul
DUB Dublin
EDI Edinburgh
LHR London
MAN Manchester
BRU Brussels
AMS Amsterdam
HAM Hamburg
BER Berlin
MUC Munich
VIE Vienna
PRG Prague
BUD Budapest
KRK Krakow
WAW Warsaw
RIX Riga
TLL Tallinn
HEL Helsinki
ARN Stockholm
CPH Copenhagen
OSL Oslo
KEF Reykjavik
YHZ Halifax
YUL Montreal
YYZ Toronto
BOS Boston
JFK New York
PHL Philadelphia
ATL Atlanta
MIA Miami
MSY New Orleans
BNA Nashville
ORD Chicago
DTW Detroit
AUS Austin
DEN Denver
PHX Phoenix
LAS Las Vegas
LAX Los Angeles
SFO San Francisco
SEA Seattle
YVR Vancouver
ANC Anchorage
MEX Mexico City
OAX Oaxaca
CUN Cancun
GUA Guatemala City
SJO San Jose
PTY Panama City
HAV Havana
KIN Kingston
SJU San Juan
BGI Bridgetown
CTG Cartagena
BOG Bogota
UIO Quito
LIM Lima
CUZ Cusco
LPB La Paz
SCL Santiago
EZE Buenos Aires
MVD Montevideo
GRU Sao Paulo
GIG Rio de Janeiro
RAK Marrakesh
CMN Casablanca
ALG Algiers
TUN Tunis
CAI Cairo
LXR Luxor
DSS Dakar
ABJ Abidjan
ACC Accra
LOS Lagos
ADD Addis Ababa
NBO Nairobi
KGL Kigali
ZNZ Zanzibar
LAD Luanda
WDH Windhoek
CPT Cape Town
JNB Johannesburg
MPM Maputo
TNR Antananarivo
MRU Mauritius
BEY Beirut
AMM Amman
JED Jeddah
RUH Riyadh
KWI Kuwait City
BAH Bahrain
DOH Doha
AUH Abu Dhabi
DXB Dubai
MCT Muscat
SHJ Sharjah
TBS Tbilisi
EVN Yerevan
GYD Baku
ASB Ashgabat
SKD Samarkand
TAS Tashkent
DYU Dushanbe
ALA Almaty
NQZ Astana
UBN Ulaanbaatar
KHI Karachi
LHE Lahore
ISB Islamabad
ATQ Amritsar
DEL Delhi
JAI Jaipur
AMD Ahmedabad
BOM Mumbai
GOI Goa
BLR Bengaluru
COK Kochi
MAA Chennai
HYD Hyderabad
VNS Varanasi
CCU Kolkata
KTM Kathmandu
PBH Paro
DAC Dhaka
CGP Chittagong
CMB Colombo
MLE Male
RGN Yangon
CNX Chiang Mai
BKK Bangkok
HKT Phuket
LPQ Luang Prabang
VTE Vientiane
HAN Hanoi
DAD Da Nang
SGN Ho Chi Minh City
PEN Penang
KUL Kuala Lumpur
SIN Singapore
KCH Kuching
BWN Brunei
CGK Jakarta
YIA Yogyakarta
SUB Surabaya
DPS Bali
DIL Dili
CEB Cebu
MNL Manila
HKG Hong Kong
MFM Macau
CAN Guangzhou
KMG Kunming
CTU Chengdu
CKG Chongqing
XIY Xi'an
WUH Wuhan
HGH Hangzhou
PVG Shanghai
PEK Beijing
HRB Harbin
TPE Taipei
ICN Seoul
PUS Busan
CJU Jeju
OKA Okinawa
FUK Fukuoka
KIX Osaka
HND Tokyo
CTS Sapporo
PER Perth
DRW Darwin
CNS Cairns
BNE Brisbane
SYD Sydney
CBR Canberra
MEL Melbourne
ADL Adelaide
HBA Hobart
AKL Auckland
WLG Wellington
CHC Christchurch
ZQN Queenstown
POM Port Moresby
NOU Noumea
NAN Nadi
APW Apia
RAR Rarotonga
PPT Tahiti
HNL Honolulu
IPC Easter Island
