# The game's first words, in alphabetical order. Par is worked out from them, so any new word or
# pronunciation goes in later_words.txt. Hyphens divide the syllables, and stressed ones are in
# capitals. A slash divides a word's two pronunciations.
#
# A long word's second stress is marked too, as in AL-li-GA-tor and KAN-ga-ROO, unless it falls on
# the last syllable, as in BUT-ter-fly, or beside the main one, as in SUN-flow-er.

a/A a-BOUT a-BOVE AB-ra-ca-DAB-ra a-BUN-dant ac-COR-di-on ACE A-corn AC-ro-bat AC-ro-BAT-ic a-CROSS
a-CROS-tic ACT AC-tor AD-dress/ad-DRESS a-DOR-a-ble a-DORE AD-ult/a-DULT ad-VEN-ture a-FLOAT AF-ter
AF-ter-NOON a-GAIN AGED/A-ged a-GEN-da a-GLOW a-GREE a-HEAD a-HOY AIR AIR-ship a-LARM AL-ba-tross
AL-bum ALE AL-ge-bra a-LIVE AL-ley AL-li-GA-tor AL-ly/al-LY AL-ma-nac AL-mond a-LOFT a-LONG a-LOUD
al-PAC-a AL-pha-bet AL-so AL-to-GETH-er AL-ways am/AM a-MAZE a-MAZ-ing AM-ber AM-e-thyst a-MUSE
an/AN AN-a-CON-da AN-ces-tor AN-chor and/AND a-NEM-o-ne AN-gel AN-i-mal AN-kle AN-ni-VER-sa-ry
an-OTH-er AN-swer ANT AN-te-lope AN-them AN-vil AN-y-thing APE a-POL-o-GET-ic a-POS-tro-phe
AP-pe-tite ap-PLAUSE AP-ple ap-PREN-tice A-pri-cot A-pril A-pron a-QUAR-i-um ARCH AR-chi-PEL-a-go
AR-chi-tect are/ARE a-RE-na ARK ARM AR-ma-DIL-lo AR-mor a-RO-ma ar-RIVE AR-row ART AR-ti-choke
ART-ist as/AS ASH a-SHORE ASH-tray a-SKEW a-SLEEP as-PAR-a-gus as-TON-ish a-STRAY AS-tro-naut
as-TRON-o-my at/AT AT-las at-TEN-tion AT-tic AT-tri-bute/at-TRIB-ute AU-di-ence AUNT AU-thor
AU-to-graph AU-to-MAT-ic AU-tumn AV-a-lanche AV-e-nue AV-erage/AV-er-age AV-o-CA-do a-WAKE a-WAY
AWK-ward AXE

ba-BOON BA-by-SIT-ter BA-con BAD-ger BAG-a-TELLE BAG-pipe BA-ker BAL-co-ny BAL-lad BAL-le-RI-na
BAL-let/bal-LET bal-LOON bam-BOO ba-NAN-a BAND ban-DAN-na BAN-jo BAR-i-tone BAR-ley BARN BAR-na-cle
ba-ROM-e-ter BAR-ra-CU-da BAR-rel BAS-ket bas-SOON BAT BA-ton/ba-TON ba-ZAAR be/BE BEACH BEAR BEAT
BEAU-ti-ful BEE BEE-tle be-FORE be-GIN be-GIN-ner be-HIND be-LIEVE BELL be-LOVED/be-LOV-ed be-LOW
be-NEATH be-WIL-der be-YOND BI-cy-cle bi-NOC-u-lars bi-OL-o-gy BIRD BIS-cuit BLACK-ber-ry BLACK-bird
BLAN-ket BLESSED/BLESS-ed BLOS-som BOAT BOG bo-NAN-za BON-fire BOOK BOO-mer-ang BOOT bo-TAN-i-cal
BOT-tle bou-QUET BOX BRAM-ble bra-VA-do BREAD BREAK-fast BREEZE BRIDGE bri-GADE BROC-coli/BROC-co-li
BROOM BUB-ble BUC-ca-NEER BUCK-et BUCK-le BUF-fa-lo BULL BUM-ble-bee BUN-ga-low bur-RI-to but/BUT
BUT-ter BUT-ter-cup BUT-ter-fly BUT-ter-milk BUT-ton BUZZ by/BY

CAB-bage CAB-in CAC-tus CAF-e/ca-FE CAKE CAL-en-dar CALF ca-LYP-so CAM-el CAM-era/CAM-er-a can/CAN
ca-NAL ca-NAR-y CAN-dle CAN-dle-light ca-NOE CAP-puc-CI-no CAR-di-gan ca-RESS CAR-ni-val CAR-pen-ter
CAR-rot car-TOON cas-CADE CAS-ta-NET CAS-tle CAT CAT-a-pult ca-TAS-tro-phe CAT-er-PIL-lar
ca-THE-dral CAU-li-FLOW-er CEL-e-brate CEL-e-BRA-tion CEL-lo CEN-ti-pede CHAIR cha-ME-le-on
CHAN-de-LIER CHEESE CHER-ry CHICK-en CHIM-ney CHIN CHOC-olate/CHOC-o-late CHOR-e-OG-ra-phy
chry-SAN-the-mum CI-der CIN-e-ma CIN-na-mon CIR-cus CLAP CLAR-i-NET CLAT-ter CLIFF CLOCK CLOG CLOUD
CLO-ver COAT COB-bler CO-co-nut co-COON COF-fee col-LECT com-MU-ni-ty com-PAN-ion com-PLETE
com-PUT-er CON-cer-TI-na CON-duct/con-DUCT con-DUC-tor con-FET-ti CON-tent/con-TENT
CON-test/con-TEST CON-tract/con-TRACT CON-vert/con-VERT CORK cor-RECT COT-tage could/COULD COW CRAB
cra-VAT CREAM cre-ATE cre-SCEN-do CRICK-et CROC-o-dile CROW CRUM-pet CUCK-oo CU-cum-ber cui-SINE CUP
CU-ri-OS-i-ty CURL CUS-tard

DAF-fo-dil DAI-sy DAMP DANCE DANC-er DAN-de-LI-on DAN-dy DAN-ger-ous DAR-ling DART DASH DAWN DAY
DAY-break DAY-dream DAZ-zle DEB-o-NAIR de-CEM-ber de-CIDE de-CLARE DEC-o-rate DEC-o-RA-tion
DE-crease/de-CREASE DEER de-FEAT de-LAY DEL-i-cate de-LI-cious de-LIGHT de-LIGHT-ful de-LIR-i-ous
de-LIV-er de-MOC-ra-cy de-PART de-PEND-a-ble DES-ert/de-SERT de-SIGN DES-per-A-do des-SERT
DES-ti-NA-tion DES-ti-ny DE-tail/de-TAIL de-TEC-tive de-TER-mi-NA-tion de-VEL-op de-VOUR DEW
dex-TER-i-ty DI-a-gram DI-a-logue di-AM-e-ter DI-amond/DI-a-mond DIDG-er-i-DOO
DIF-ferent/DIF-fer-ent DIF-fi-cult DI-gest/di-GEST DIG-ni-ty di-LEM-ma DIL-ly-DAL-ly di-MIN-ish
DIM-ple DIN-go DIN-ner DI-no-saur DI-o-RA-ma DIP di-RECT di-REC-tion DIS-a-GREE DIS-ap-PEAR
dis-AS-ter dis-COV-er dis-CUSS dis-GUISE DISH DIS-o-BE-di-ent dis-PLAY dis-TURB di-VINE DIZ-zy do/DO
DOC-tor DOC-u-ment does/DOES DOG DOL-phin DOM-i-no DON-key DOO-dle DOOR DOOR-step DOUGH-nut DOVE
DRAG-on DRAG-on-fly dra-MAT-ic DREAM DRESS DRIFT-wood DRIZ-zle DRUM DRUM-mer DUCK DUCK-ling du-ET
DUL-ci-mer DUMP-ling DUSK dy-NAM-ic DY-na-mo

EACH EA-ger EA-ger-ly EA-gle EAR EAR-drum EARL EAR-li-er EAR-ly EARN EAR-ring EARTH EAR-then-ware
EARTH-worm EAR-wig EASE EA-sel EAST EAST-ward EA-sy EA-sy-GO-ing EAT EAVES EBB EB-o-ny ec-CEN-tric
e-CHID-na ECH-o ECH-o-ing e-CLAIR e-CLIPSE e-CON-o-my EDGE ED-i-ble ED-i-tor ED-u-cate ED-u-CA-tion
EEL ef-FECT EF-fer-VES-cent EF-fort EF-fort-less EGG EGG-cup EGG-nog EGG-shell E-gret EI-der-down
EIGHT e-LAS-tic EL-bow EL-der EL-der-FLOW-er e-LECT e-LEC-tric e-LEC-tri-cal E-lec-TRIC-i-ty
EL-e-gant EL-e-ment EL-e-phant EL-e-VA-tor e-LEV-en ELF EL-fin e-LIX-ir ELK ELM e-LOPE ELSE em-BARK
EM-ber EM-blem em-BRACE em-BROI-der em-BROI-der-y EM-erald/EM-er-ald e-MERGE e-MER-gen-cy EM-i-grant
e-MO-tion EM-per-or EM-pha-sis em-PLOY EMP-ty E-mu en-CHANT en-CHANT-ed EN-chi-LA-da en-COUN-ter
en-CY-clo-PE-di-a END en-DEAV-or END-less en-DOW EN-er-GET-ic EN-er-gy en-GAGE-ment EN-gine
EN-gi-NEER e-NIG-ma en-JOY en-JOY-a-ble e-NOR-mous e-NOUGH en-RICH EN-ter EN-ter-prise EN-ter-TAIN
EN-ter-TAIN-ment en-THU-si-AS-tic EN-trance/en-TRANCE EN-ve-lope EN-vy EP-ic EP-i-gram EP-i-sode
EP-i-taph E-qual e-QUA-tor e-QUES-tri-an E-qui-LIB-ri-um e-QUIP e-RASE ER-rand e-RUPT ES-ca-LA-tor
es-CAPE ES-cort/es-CORT es-PRES-so ES-say/es-SAY es-TAB-lish es-TEEM ES-ti-mate ETCH e-TER-nal
e-TER-ni-ty EU-ca-LYP-tus eu-PHO-ni-um E-ven EVE-ning e-VENT EV-er-green EV-er-LAST-ing EV-er-MORE
EV-ery/EV-er-y EV-ery-one EV-ery-thing EV-i-dence EWE ex-ACT ex-AG-ger-A-tion ex-AM-ple ex-CEL
EX-cel-lent ex-CITE ex-CIT-ing ex-CUR-sion EX-er-cise EX-hi-BI-tion ex-HIL-a-rate ex-OT-ic ex-PAND
EX-pe-DI-tion ex-PER-i-ment EX-pert ex-PLAIN EX-ploit/ex-PLOIT ex-PLORE ex-PLOR-er EX-port/ex-PORT
ex-PRESS ex-TEND ex-TIN-guish EX-tra EX-tract/ex-TRACT ex-TRAV-a-gant ex-TRAV-a-GAN-za ex-U-ber-ant
EYE EYE-brow EYE-lash

FA-ble FAB-u-lous fa-CADE FAIR FAL-con fal-SET-to FAM-ily/FAM-i-ly fan-DAN-go fan-TAS-tic FAN-ta-sy
FARM FARM-er FAS-ci-NA-tion fa-TIGUE FA-vorite/FA-vor-ite FEATH-er FEET FEL-low-ship fer-MENT FERN
FER-ry FES-ti-val fes-TIV-i-ty FET-tuc-CI-ne fi-AS-co FID-dle FID-dle-FAD-dle FID-dler FIELD
fi-ES-ta FIF-TEEN fi-NA-le fi-NESSE FIN-ger FIN-ger-tip FISH FISH-er-man FIZZ FLAG
fla-MEN-co fla-MIN-go FLAN-nel FLEX-i-BIL-i-ty FLING FLOOR FLOW-er-pot FLUTE FLUT-ter FOG FOLK
FOL-low-ing FOOT-step for/FOR FOR-est fore-TELL for-EV-er for-GET for-GET-ful-ness for-GIVE for-LORN
for-TIS-si-mo FOR-tu-nate FOUN-tain FOX FRECK-le FRE-quent/fre-QUENT FROG FROL-ic from/FROM ful-FILL
FUN FUN-ny FUR-ni-ture

ga-LAC-tic GAL-ax-y GALE GAL-ler-y GAL-li-vant GAL-lop GAL-lop-ing ga-LORE ga-LOSH ga-LOSH-es
ga-LUMPH GAME GAN-der GAP GAR-age/ga-RAGE GAR-den gar-GAN-tu-an GAR-lic GATE ga-VOTTE ga-ZE-bo
ga-ZELLE ga-ZETTE gaz-PA-cho GECK-o GEESE GEM GEN-eral/GEN-er-al GEN-er-A-tion GEN-er-OS-i-ty
GEN-er-ous gen-TEEL GEN-tle GEN-tle-man ge-OG-ra-phy GE-o-MET-ric ge-RA-ni-um GHOST GI-ant GID-dy
GIFT gi-GAN-tic GIG-gle GIN-ger GIN-ger-bread gi-RAFFE GLAD-i-A-tor GLEE GLEN GLIM-mer glis-SAN-do
GLIT-ter GLOCK-en-spiel GLO-ri-ous GLOW GO GOAT GOB-let GOB-lin GOLD GOLD-finch GON-do-la
GON-do-LIER good-BYE good-NIGHT GOOSE GOR-gon-ZO-la go-RIL-la GOS-ling GOS-sa-mer GOS-sip
GOUR-met/gour-MET GOV-ern-ment GRAB GRACE-ful graf-FI-ti GRAND-ma GRAND-moth-er GRAN-ny gra-NO-la
GRASS GRASS-hop-per GRAT-i-tude GRAV-i-ty GRA-vy GREEN gre-GAR-i-ous GRID-dle GRIN
GRO-cery/GRO-cer-y gro-TESQUE GRUFF GUA-ca-MO-le GUAR-an-TEE gui-TAR GULL GUM-drop GUST gym-NA-si-um
gym-NAS-tic

HAB-er-DASH-er HAB-i-tat had/HAD HAD-dock HAL-i-but HALL HAL-le-LU-jah HAL-low-EEN HAM-burg-er
HAM-mer HAM-mock HAND-ful HAND-ker-chief HAP-pi-ness HAP-py ha-RANGUE HAR-bor HARE har-MON-i-ca
har-MO-ni-ous HAR-mo-ny HARP har-POON HARP-si-chord HAR-vest has/HAS HAT HAWK HAY HAY-stack HA-zel
HA-zel-nut he/HE HEART HEATH-er HEDGE HEDGE-hog HEEL HEL-i-COP-ter hel-LO HEL-ter-SKEL-ter HEN
her/HER HE-ro he-RO-ic HER-on HER-ring her-SELF HI-ber-NA-tion hi-BIS-cus HIC-cup hi-LAR-i-ous HILL
him-SELF HIP-po-POT-a-mus his/HIS his-TOR-ic HIS-tory/HIS-to-ry HO-cus-PO-cus HOL-i-day HOL-low
HOL-ly HOL-ly-hock HOME HOME-MADE HON-ey HON-ey-comb HON-ey-moon HON-ey-SUCK-le HOOF
hoo-RAY HOP ho-RI-zon HORN-pipe HORSE HORSE-shoe HOS-pi-tal HOS-pi-TAL-i-ty ho-TEL how-EV-er HUB-bub
HUG HUL-la-ba-LOO HUM hu-MANE HUM-ming-bird hu-MON-gous HUR-dy-GUR-dy hur-RAH HUR-ri-cane HUSH
huz-ZAH HY-a-cinth hy-DRAN-gea hy-E-na hy-POTH-e-sis

ICE ICE-berg I-ci-cle I-cing i-DE-a I-dle if/IF IG-loo ig-NITE i-GUA-na il-LU-mi-nate il-LU-sion
IM-age i-MAG-i-NA-tion i-MAG-ine IM-i-tate im-MENSE IMP IM-port/im-PORT im-POR-tant im-POS-si-ble
im-PRESS im-PROMP-tu im-PROVE IM-pro-vise in/IN IN-cense/in-CENSE INCH IN-crease/in-CREASE
in-CRED-i-ble in-DEED IN-de-PEN-dent IN-dex IN-di-go IN-fant in-FER-no IN-fi-nite in-FIN-i-ty
in-FORM INK INK-well INN IN-ner INN-keep-er IN-no-cent IN-sect in-SIST in-SPEC-tor IN-spi-RA-tion
in-SPIRE IN-stant in-STEAD IN-stru-ment IN-sult/in-SULT IN-ter-MEZ-zo IN-ter-RUPT IN-ter-val IN-to
IN-tri-cate in-TRIGUE IN-tro-DUCE in-VENT in-VEN-tion in-VIS-i-ble IN-vi-TA-tion IN-vite/in-VITE
IR-i-DES-cent I-ris I-ron IR-re-SIST-i-ble is/IS IS-land ISLE it/IT ITCH I-tem its it-SELF
I-vory/I-vo-ry I-vy

JAC-a-RAN-da JACK-daw JACK-et ja-LOP-y JAM JAM-ba-LAY-a JAM-bo-REE JAR JAS-mine JAUN-ty JAY JAZZ
je-JUNE JEL-ly JEL-ly-fish JEST-er JEWEL/JEW-el JIG JIG-saw JIN-gle JIT-ter-bug JOKE JOL-ly JOUR-ney
JO-vi-al JOY JU-bi-lant JU-bi-LA-tion ju-DI-cious JUG JUG-gler JUICE ju-LY JUMP JUNE JUN-gle
JU-ni-per JU-pi-ter just/JUST

ka-BOOM ka-LEI-do-scope ka-LEI-do-SCOP-ic KAN-ga-ROO ka-PUT KAR-a-O-ke ka-RA-te KA-ty-did KAY-ak
ka-ZOO ke-BAB KEEL KEEN KEEP-sake KEG KELP KEN-nel ker-CHOO ker-FUF-fle KER-o-sene ker-PLUNK
KES-trel KETCH-up KET-tle KET-tle-drum KEY KEY-board KEY-hole KICK KID KIL-o-byte KIL-o-gram
KIL-o-ME-ter/ki-LOM-e-ter KIL-o-watt KILT ki-MO-no KIN KIN-der-GAR-ten KIND-li-ness KIND-ness
ki-NET-ic KING KING-dom KING-fish-er KIP-per KISS KITCH-en KITCH-en-ETTE KITE KIT-ten KIT-ti-wake
KI-wi KNAP-sack KNEE KNICK-er-BOCK-er KNIFE KNIT KNIT-ting KNOB KNOCK KNOT KNOW-ing-ly
KNOWL-edge-a-ble KNUCK-le ko-A-la kohl-RA-bi kom-BU-cha KOOK-a-BUR-ra

la-BO-ri-ous LAB-y-rinth LACE LACK-a-DAI-si-cal la-CON-ic LAD LAD-der LA-dle LA-dy LA-dy-bird
la-GOON LAKE LAMB lam-BASTE la-MENT LAM-en-TA-tion LAMP lam-POON LAND-mark LANE LAN-tern la-PEL
LAP-wing LARK la-SA-gna LASS LAS-so/las-SO LATCH LAUGH LAUGH-ter LAV-en-der LAW LA-zy LEAF LEAP
LEARNED/LEARN-ed LEATH-er LEG le-GA-to LEI-sure-ly LEM-on LEM-on-ADE LEP-re-chaun le-THAR-gic
LET-ter LET-tuce le-VI-a-than LEX-i-con LIB-er-A-tion LIB-er-ty li-BRAR-i-an LI-brary/LI-brar-y
li-BRET-to LIC-o-rice lieu-TEN-ant LIGHT LIGHT-house LIGHT-ning LI-lac LILT LIL-y LIM-bo
LIM-erick/LIM-er-ick LIM-i-TA-tion LIM-ou-SINE LIM-pet LIN-en lin-GUI-ne LIN-net li-NO-le-um LI-on
li-QUEUR LIS-ten-er LIT-tle LIVE-li-hood LIVE-ly LIZ-ard LLA-ma LOAF LOB-ster lo-CALE LOCK-et
LO-co-MO-tion LO-co-MO-tive LOFT lo-GIS-tics LOL-li-pop lon-GEV-i-ty LON-gi-tude LOOM lo-QUA-cious
LOVE LUCK LU-di-crous LUL-la-by LUM-ber-jack LU-mi-NOS-i-ty LU-mi-nous lux-U-ri-ous LYNX

MAC-a-RO-ni MAC-a-ROON ma-CAW ma-CHINE MACK-erel/MACK-er-el MAG-ic ma-GI-cian mag-NIF-i-cent MAG-pie
ma-HOG-a-ny ma-JES-tic MAM-moth MAN-do-LIN MAN-go MAP MA-ple MAR-a-thon MAR-ble MARCH MARE
MAR-i-gold ma-RIM-ba ma-RINE MAR-i-o-NETTE MAR-ket MAR-ma-lade ma-ROON mar-QUEE MAR-vel-ous
MAR-zi-pan MAS-quer-ADE MATH-e-MAT-ics ma-TURE MAY ma-ZUR-ka me/ME MEAD-ow me-AN-der MED-al
me-LO-de-on MEL-o-dy MEL-on MEM-ory/MEM-o-ry me-NAG-er-ie me-RINGUE MER-maid MER-ri-ly MER-ry
MER-ry-MAK-ing MET-ro-nome MID-night MILK MILL MIN-e-STRO-ne MIN-i-mum MIN-now MINT MIN-u-ET
MIN-ute/mi-NUTE MIR-a-cle mi-RAGE MIST mis-TAKE MIS-tle-toe MIT-ten MIX MOCK-ing-bird mo-LAS-ses
mo-MEN-tum MON-key mon-SOON MON-u-ment MOON MOON-beam MORN-ing mo-SA-ic mos-QUI-to MOSS MOTH mo-TIF
MOUN-tain MOUSE MOZ-za-REL-la MUD MUF-fin MUG mu-SE-um MUSH-room MU-sic MU-si-cal MU-si-CAL-i-ty
mu-SI-cian must/MUST MUS-tache/mus-TACHE MUS-tard my/MY my-SELF mys-TE-ri-ous MYS-tery/MYS-ter-y

NA-cho NAIL na-IVE NAME NAP NAP-kin nar-CIS-sus NAR-rate/nar-RATE NAR-ra-tive NAR-row NAR-whal
nas-TUR-tium NA-tional/NA-tion-al NA-tion-AL-i-ty NAT-ural/NAT-u-ral NA-ture NAU-ti-cal NAU-ti-lus
NAV-i-gate NAV-i-GA-tion NAV-i-GA-tor NA-vy NE-a-POL-i-tan NEAR NEAT NEB-u-la ne-CES-si-ty NECK
NECK-lace NEC-tar NEE-dle NEE-dle-work ne-GATE neg-LECT ne-GLECT-ful ne-GO-ti-ate NEIGH-bor
NEIGH-bor-hood NE-o-LITH-ic NE-on NEPH-ew NEST NET NET-tle NEV-er NEV-er-MORE NEV-er-the-LESS NEW
NEWS NEWS-pa-per NEWT NIB NIB-ble NICK-name NIGHT NIGHT-cap NIGHT-in-gale NIM-ble NIM-ble-ness
NIN-com-poop NINE NINE-TEEN NIN-ja nir-VA-na NI-tro-gen NO no-BIL-i-ty NO-bod-y
noc-TUR-nal NOD NOISE NOI-sy NO-mad no-MAD-ic NOM-i-NA-tion NOM-i-NEE NONE-the-LESS non-PLUS
NON-sense non-SEN-si-cal NOO-dle NOOK NOON nor/NOR NORTH NORTH-EAST NORTH-WEST
NOSE nos-TAL-gia nos-TAL-gic no-TA-tion NOTE NOTE-book NOTH-ing no-TO-ri-ous NOUR-ish-ing
NOUR-ish-ment NOV-el NOV-el-ist no-VEL-la NOV-el-ty no-VEM-ber NOW NUG-get NUM-ber nu-MER-i-cal
NU-mer-ous NURS-ery/NURS-er-y NUT NUT-crack-er NUT-hatch NUT-meg nu-TRI-tious NUT-shell

OAK OAR o-A-sis OAT OATH OAT-meal o-BE-di-ent OB-e-lisk o-BEY OB-ject/ob-JECT o-BLIGE O-boe
ob-SERV-ant ob-SERVE ob-SID-i-an OB-sta-cle ob-TAIN OC-a-RI-na oc-CA-sion oc-CUR O-cean OC-ta-gon
OC-tave oc-TO-ber OC-to-pus ODD OD-ys-sey of/OF OFF OF-fer OIL o-KA-pi OLD OL-ive OM-elet/OM-e-let
o-MIT on/ON ONCE ONE ON-ion ON-ly ON-o-MAT-o-POE-ia ON-ward OOZE O-pal o-PAQUE O-pen OP-era/OP-er-a
OP-er-ET-ta o-PIN-ion OP-por-TU-ni-ty OP-ti-mist OP-ti-MIS-tic or/OR OR-a-cle o-RANG-u-tan ORB
OR-bit OR-chard OR-ches-tra OR-chid OR-gan OR-i-GA-mi o-RIG-i-nal OR-na-ment OR-na-MEN-tal or-NATE
OR-ni-THOL-o-gy OS-prey OS-trich OT-ter OUT out-DO OUT-fit out-LAND-ish OUT-law out-RA-geous out-RUN
o-VA-tion OV-en O-ver O-ver-coat O-ver-FLOW-ing O-ver-JOYED O-ver-look/O-ver-LOOK O-ver-NIGHT
O-ver-ture OWL OX OX-y-gen OYS-ter

PAD-dle pa-GO-da pa-JA-mas PAN-cake PAN-da PAN-de-MO-ni-um PAN-o-RA-ma pa-PA-ya PA-per PAR-a-chute
pa-RADE PAR-a-dise PAR-a-sol PARK PAR-rot PARS-nip par-TIC-u-lar PATCH PATH pa-TROL PEA PEA-cock
PEAR PEAT PEB-ble pe-DES-tri-an PEL-i-can PEN-du-lum PEN-guin PEN-ny PEP-per PEP-per-mint
PEP-per-O-ni per per-CUS-sion PER-fect/per-FECT per-FORM per-FORM-er PER-fume/per-FUME per-HAPS
PER-i-WIN-kle PER-mit/per-MIT PER-son-AL-i-ty pe-TITE PET-ti-coat phe-NOM-e-non pho-TOG-ra-pher
pi-AN-o PIC-co-lo PICK-le PIC-nic PIE PIG PIL-low PINE-ap-ple PI-o-NEER PIPE PIP-er pi-RA-nha
PIR-ou-ETTE PIT-ter-PAT-ter PIZ-zi-CA-to pla-TOON PLAT-y-pus PLUM PO-et-ry po-LITE POND PO-ny
POR-cu-pine POR-ridge POT po-TA-to PRANCE pre-CI-sion pre-FER PRES-ent/pre-SENT pre-TEND
PRO-duce/pro-DUCE pro-FES-sor PROG-ress/pro-GRESS PROJ-ect/pro-JECT pro-POSE PUB PUD-ding PUD-dle
PUF-fin PUM-per-NICK-el PUMP-kin PUP PUP-pe-TEER pur-SUE PYR-a-mid

QUACK qua-DRILLE QUAIL QUAL-i-ty QUAR-ter quar-TET QUEEN QUEST QUES-tion QUES-tion-NAIRE QUIB-ble
QUICK QUICK-sil-ver QUICK-step QUI-et QUI-et-ly QUILL QUILT QUIN-tes-SEN-tial quin-TET QUIV-er
quix-OT-ic QUIZ quo-TA-tion

RAB-bit rac-COON RAC-on-TEUR RA-di-ant RA-di-A-tor RA-di-o RAD-ish RAFT RAF-ter RAG-a-MUF-fin RAIN
RAIN-bow RAIN-drop RAI-sin RAKE RAM RAM-ble ram-BUNC-tious RAS-cal RASH-er RASP-ber-ry RAT-tle
RAT-tle-snake RA-ven RAV-en-ous ra-VINE RAV-i-O-li RAZ-zle-DAZ-zle re-AL-i-ty RE-ap-PEAR
REB-el/re-BEL re-CALL REC-i-pe re-CI-tal re-CITE REC-om-MEND REC-ord/re-CORD re-CORD-er REC-tan-gle
REED REEL REF-er-EE re-FLEC-tion re-FRAIN re-FRESH re-FRESH-ment re-FRIG-er-A-tor RE-fund/re-FUND
REF-use/re-FUSE RE-gal re-GAT-ta REG-i-MEN-tal REG-u-lar re-HEARS-al re-HEARSE RE-ject/re-JECT
re-JOICE re-JOIC-ing re-LAX RE-lay/re-LAY REL-ic re-LIEF re-MARK re-MARK-a-ble re-MEM-ber re-NEW
re-PAIR re-PEAT REP-e-TI-tion re-PLEN-ish re-PLY RE-search/re-SEARCH re-SIL-i-ent re-SOUND
RES-taurant/RES-tau-rant re-TURN re-VEAL REV-el-ry re-VER-ber-ate re-VER-ber-A-tion re-WARD
RHAP-so-dy RHI-no rhi-NOC-er-os RHO-do-DEN-dron RHU-barb RHYME RHY-thm RHYTH-mi-cal RIB RIB-bon RICE
ri-COT-ta RID-dle ri-DIC-u-lous RIG-ma-role RILL RING RING-let RIP-ple ri-SOT-to RIV-er RIV-er-bank
RIV-u-let ROAD ROAR ROAR-ing ROB-in ro-BUST ROCK ROCK-et ROL-lick-ing RO-ly-PO-ly RO-mance/ro-MANCE
ro-MAN-tic ROMP ROOF ROOK ROOS-ter ROPE ROSE ROSE-bud ROSE-mar-y ROS-in RO-ta-ry ro-TUN-da
ROUND-a-bout rou-TINE ROW-dy RUG RUM-ba RUM-pus RUN RUN-a-way RUSH RU-ta-BA-ga RYE

SAD-dle sa-FA-ri SAIL SAIL-or SAL-a-MAN-der SALM-on sa-LOON SALT sa-LUTE SAND SAND-pip-er SAND-wich
sar-DINE SAT-el-lite SAT-ur-day SAU-cer SAU-sage SAU-sag-es SAX-o-phone SCAL-ly-wag SCONE SEA
SEA-gull SEAL SEA-weed se-LECT SEM-o-LI-na sen-SA-tion SEP-arate/SEP-a-rate sep-TEM-ber SER-e-NADE
SER-en-DIP-i-ty se-RENE SEV-eral/SEV-er-al SHAD-ow shall/SHALL sham-POO SHAM-rock SHAWL she/SHE
SHEEP she-NAN-i-gans shil-LE-lagh SHOE SHOUL-der SHUF-fle si-ES-ta SIL-hou-ETTE SIL-ver
SIL-ver-smith sim-PLIC-i-ty sin-CERE SING-er SIX SIX-TEEN ske-DAD-dle SKEL-e-ton SKIP SKY
SKY-lark SLIP-per SNOW so/SO SOCK SO-da so-LIL-o-quy SO-lo som-BRE-ro some/SOME SOM-er-sault
so-NA-ta SONG so-PHIS-ti-CAT-ed so-PRA-no SOUP SOU-ve-NIR spa-GHET-ti SPAR-row spec-TAC-u-lar
SPI-der SPIN SPIN-ach SPOON SQUIR-rel stac-CA-to STAMP stam-PEDE STAR STAR-fish STEG-o-SAU-rus STEP
STEW STONE STORM STO-ry-TELL-er STRAW-ber-ry stu-PEN-dous SUB-ject/sub-JECT sub-LIME suc-CESS
SUD-den-ly SUG-ar SUM-mer SUN SUN-beam SUN-flow-er su-PERB SU-per-MAR-ket SU-per-NO-va SUP-per
sup-POSE su-PREME SURF sur-PRISE sur-ROUND SUR-vey/sur-VEY SUS-pect/sus-PECT SWAN SWING SYC-a-more
SYL-la-ble sym-MET-ri-cal SYM-pho-ny SYN-co-PA-tion

TA-ble TA-ble-cloth TA-ble-spoon ta-BOO TAD-pole TAI-lor TAM-a-rind TAM-bou-RINE TAN-ger-INE TAN-go
TAP TAP-es-try TAP-i-O-ca TAP-ping TAR-an-TEL-la ta-RAN-tu-la TART tat-TOO TAV-ern TEA TEA-cup
TEA-pot tech-NIQUE TEL-e-gram TEL-e-phone TEL-e-scope TEL-e-VI-sion TEM-po TER-ra-COT-ta ter-RAIN
TER-ri-er ter-RIF-ic than that/THAT THATCH the/THE them/THEM them-SELVES ther-MOM-e-ter
THIM-ble THIR-TEEN THIS-tle THORN THRUSH THUMB THUN-der THUN-der-bolt THUN-der-storm
TICK-et TIDE TI-ger TIM-ber TIME TIM-pa-ni TIN TIN-sel TIN-tin-NAB-u-LA-tion TIP-toe TIT-tle-TAT-tle
to/TO TOAD TOAD-stool TOAST to-BOG-gan to-DAY TOE TOF-fee to-GETH-er to-MA-to tom-FOOL-er-y
to-MOR-row to-NIGHT TOP-sy-TUR-vy TOR-ment/tor-MENT tor-NA-do tor-REN-tial TOR-tel-LI-ni tor-TIL-la
TOR-toise TOWEL/TOW-el TOWN TOY TRAC-tor tra-DI-tion tra-DI-tion-al TRAIN TRAM tran-QUIL-i-ty
TRANS-fer/trans-FER trans-FORM TRANS-port/trans-PORT tra-PEZE TRAV-eler/TRAV-el-er TREA-cle TREB-le
TREE tre-MEN-dous TRI-an-gle tri-CER-a-tops TRICK TRI-cy-cle TRIG-o-NOM-e-try tri-UM-phant trom-BONE
TROP-i-cal TROU-ba-dour TROUT TRUM-pet TRUM-pet-er TU-ba TU-lip TUM-ble-weed TUNE tu-REEN TURF
TUR-key TUR-nip TUR-tle TUR-tle-dove tux-E-do TWIG TWI-light TWIRL TWO ty-COON ty-PHOON
ty-RAN-no-SAU-rus

UG-ly U-ku-LE-le UL-ti-mate um-BREL-la u-NAN-i-mous UN-be-LIEV-a-ble UN-cle un-COM-mon UN-der
UN-der-growth UN-der-NEATH UN-der-STAND UN-der-WA-ter un-DO un-FOLD U-ni-corn U-ni-CY-cle U-ni-form
u-NIQUE U-ni-son U-nit u-NITE U-ni-verse U-ni-VER-si-ty un-LESS un-LOCK un-RAV-el un-RU-ly un-TI-dy
un-TIE un-TIL un-WIND UP UP-grade/up-GRADE up-ON UP-per UP-roar UP-set/up-SET UP-STAIRS
UP-ward UR-chin URGE URN us/US USE USE-ful u-TEN-sil UT-most u-TO-pi-a

VAG-a-bond VALE VAL-en-tine VAL-ley va-MOOSE VAN va-NIL-la va-RI-e-ty VASE VEG-e-TAR-i-an
ve-LOC-i-ty VEL-vet ve-NEER ven-TRIL-o-quist ve-RAN-da VER-mi-CEL-li VERSE VER-ti-cal VEST vi-BRA-to
VIC-ar VIC-tory/VIC-to-ry VIEW vi-GNETTE VI-king VIL-lage VINE VIN-e-gar vi-O-la VI-olet/VI-o-let
VI-o-LIN VIR-tu-O-so VIS-i-tor vi-VA-cious VIV-id VIX-en VOICE vol-CA-no VOLE VOL-un-TEER VOY-age

WAF-fle WAG-on wa-HOO WAL-la-by WAL-nut WAL-rus WALTZ WAN-der WAN-der-lust was/WAS wa-SA-bi WA-ter
WA-ter-COL-or WA-ter-cress WA-ter-fall WA-ter-MEL-on WAVE WAX we/WE WEA-sel WEATH-er WEB WED-ding
WELL WHALE what-EV-er WHAT-so-EV-er WHEAT WHEEL WHEEL-bar-row when-EV-er where-AS wher-EV-er
WHIM-si-cal WHIP-per-SNAP-per WHIRL WHIRL-i-gig WHIS-ker WHIS-per WHIS-tle who-EV-er WICK-ed-ness
WIG WIL-der-ness will/WILL WIL-low WIL-ly-NIL-ly WIND WIND-mill WIN-dow WIN-dy WINGED/WING-ed WINK
WIN-ter WISH WISH-y-WASH-y wis-TE-ri-a with/WITH with-DRAW with-IN with-OUT with-STAND WIZ-ard WOLF
WOL-ver-INE WOM-bat WON-der-ful WON-der-land WOOD WOOD-peck-er WOOL WORD would/WOULD WREN

XE-bec XY-lem XY-lo-phone

YACHT YACHTS-man ya-HOO YAK YAK-i-TO-ri YAM YAM-mer-ing YARD YARD-stick YARN YAR-row YAWN YEAR
YEAR-book YEAR-ling YEAR-ly YEARN-ing YEARN-ing-ly YEAST YELL YEL-low YEL-low-HAM-mer YEL-low-ish
YEL-low-JACK-et YEL-low-tail YELP YEO-man YEO-man-ry YES ye-SHI-va YES-ter-day YES-ter-year yet/YET
YET-i YEW YIELD yip-PEE YO-del YO-del-er YO-del-ing YO-ga YO-gurt YOKE YOLK YON-der yo-SEM-i-te
you/YOU YOUNG YOUNG-ster your/YOUR your-SELF your-SELVES YOUTH YOUTH-ful YOUTH-ful-ly YOUTH-ful-ness
YO-yo yt-TER-bi-um YUC-ca YULE-tide YUM-my

ZA-ny ZEAL ZE-bra ZEPH-yr ZE-ro ZEST ZIG-gu-rat ZIG-zag ZINC ZIP ZIP-per ZITH-er ZO-di-ac ZONE ZOO
ZOO-keep-er ZO-o-LOG-i-cal zo-OL-o-gy ZOOM zuc-CHI-ni
