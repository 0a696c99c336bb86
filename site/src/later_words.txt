# The words that were built in after players had begun to win medals, which don't count for par.
# They're marked as in words.txt.
#
# Players may have taught any word that isn't here. Saved words and links that clash with a built-in
# one are refused whole (Lexicon.read), so settle what becomes of those before adding more.

# Second pronunciations of words that are there.
fif-TEEN home-MADE ITS nine-TEEN north-EAST north-WEST PER six-TEEN THAN thir-TEEN up-STAIRS

# Everyday words, in alphabetical order.
A-ble ac-CEPT AC-ci-dent ac-COUNT AC-tion AC-tive ac-TIV-i-ty AC-tu-al AC-tu-al-ly ADD ad-MIT
ad-VICE a-FRAID a-GAINST AGE a-GO AIR-plane AIR-port ALL al-LOW AL-most a-LONE al-READ-y al-THOUGH
a-MONG a-MOUNT AN-ger AN-gry AN-y AN-y-BOD-y AN-y-MORE AN-y-one AN-y-way AN-y-where a-PART
a-PART-ment ap-PEAR AP-ples AR-e-a AR-gue ARMS AR-my a-ROUND ASK ASKED ATE at-TACK AU-gust a-VOID
AW-ful

BA-bies BA-by BACK BAD BAG BAKE BALL BANK BAR BASE BASE-ball BATH BATH-room BAT-tle BEAN BEARD
BEAU-ty be-CAME be-CAUSE be-COME BED BED-room BEEF been/BEEN BEER be-GAN BE-ing be-LONG BELT BENCH
BEND BER-ry be-SIDE BEST BET-ter be-TWEEN BIG BIG-ger BIKE BILL BIRDS BIRTH BIRTH-day BIT BITE BLACK
BLIND BLOCK BLOOD BLOW BLUE BOARD BOD-y BOIL BONE BOOKS BOOTS BORED BORN BOR-row BOSS BOTH BOT-tom
BOUGHT BOWL BOY BOYS BRAIN BRANCH BRAVE BREAK BREATH BREATHE BRICK BRIGHT BRING BROKE BRO-ken
BROTH-er BROUGHT BROWN BRUSH BUG BUILD BUILD-ing BUILT BURN BUS BUSH BUSI-ness BUS-y BUY BYE

CALL CALLED CALM CAME CAMP CAN-dy CAN-not/can-NOT CAP CAP-tain CAR CARD CARE CARE-ful CAR-pet CAR-ry
CARS CASE CASH CATCH CATS CAUGHT CAUSE CAVE CEIL-ing CENT CEN-ter CEN-tu-ry CE-re-al CER-tain CHAIN
CHANCE CHANGE CHARGE CHASE CHEAP CHECK CHEEK CHEER CHEST CHILD CHIL-dren CHIP CHOICE CHOOSE
CHRIST-mas CHURCH CIR-cle CIT-y CLASS CLEAN CLEAR CLEV-er CLIMB CLOSE CLOSED CLOS-et CLOTH CLOTHES
CLUB COAST COIN COLD COL-lege COL-or COMB COME COMES COM-fort COM-ing COM-mon COM-pa-ny con-SID-er
con-TIN-ue con-TROL COOK COOK-ie COOK-ing COOL COP-y CORN COR-ner COST COT-ton COUCH COUGH COUNT
COUN-try COU-ple COURSE COURT COUS-in COV-er CRA-zy CROSS CROWD CROWN CRY CUP-board CUR-tain CUT
CUTE

DAD DAD-dy DAI-ly DANCED DANC-ers DANC-es DANC-ing DAN-ger DARK DATE DAUGH-ter DAYS DEAD DEAL DEAR
DEATH DEEP de-GREE DEN-tist de-SCRIBE DESK DID DIE DIF-ference/DIF-fer-ence DIG DIRT DIRT-y
DIS-tance DOGS DO-ing DOLL DOL-lar DONE DOU-ble DOUBT DOWN DOWN-STAIRS/down-STAIRS DOZ-en DRANK DRAW
DRAWER DREAMS DREW DRINK DRIVE DRIV-er DROP DROVE DRY DUR-ing DUST DU-ty

EARS EAS-i-ly EAS-ter EAT-en EAT-ing EGGS EIGH-TEEN/eigh-TEEN EIGH-ty EI-ther E-mail END-ed END-ing
EN-e-my ENG-lish en-TIRE es-PE-cial-ly EV-er EV-ery-BOD-y EV-ery-day EV-ery-where E-vil ex-ACT-ly
ex-AM ex-CEPT ex-CIT-ed ex-CUSE EX-it ex-PECT ex-PEN-sive ex-PE-ri-ence EYES

FACE FACT FAC-tory/FAC-to-ry FAIL FAIR-y FALL FALSE FA-mous FAN FAN-cy FAR FAST FAT FA-ther FAULT
FEAR FEB-ru-AR-y FEED FEEL FEEL-ing FELL FELT FENCE FE-ver FEW FIF-ty FIGHT FIG-ure FILL FILM FI-nal
FI-nal-ly FIND FINE FIN-gers FIN-ish FIRE FIRST FIT FIVE FIX FLAME FLAT FLEW FLIGHT FLOAT
FLOUR FLOW FLOW-er FLOW-ers FLY FLY-ing FOLD FOL-low FOOD FOOL FOOT FOOT-ball FORCE FOR-eign for-GOT
FORK FORM FOR-ty FOR-ward FOUND FOUR FOUR-TEEN/four-TEEN FREE FREEZE FRESH FRI-day FRIDGE FRIEND
FRIEND-ly FRIENDS FRIEND-ship FRONT FROST FRUIT FRY FULL FUR FU-ture

GAMES GAS GATH-er GAVE GET GETS GET-ting GIRL GIRLS GIVE GIV-en GLAD GLASS GLASS-es GLOVE GLUE GOAL
GOD GOES GO-ing GOLD-en GONE GOOD GOT GRADE GRAND GRAND-fa-ther GRAND-pa GRAPE GRAY GREAT GREW GREY
GROUND GROUP GROW GROWN GUARD GUESS GUEST GUIDE GUY

HAIR HALF HAND HANDS HAND-some HANG HAP-pen HAP-pened HAP-pi-ly HARD HARD-ly HATE have/HAVE HAV-ing
HEAD HEALTH HEALTH-y HEAR HEARD HEAT HEAV-en HEAV-y HEELS HEIGHT HELD HELP HELP-ful HERE HERS HEY HI
HIDE HIGH him/HIM HIP HIT HOB-by HOLD HOLE HOME-work HON-est HOOK HOPE HORN HORS-es HOT HOUR HOURS
HOUSE HOUS-es HOW HUGE HU-man HUN-dred HUN-gry HUNT HUR-ry HURT HUS-band

i/I ILL in-CLUDE IN-for-MA-tion IN-side/in-SIDE IN-terest/IN-ter-est IN-terest-ing IN-ter-net I-rish
IS-sue

JAN-u-AR-y JEANS JOB JOIN JUDGE JUMPED JUMP-ing

KEEP KEPT KEYS KIDS KILL KIND KNEES KNEW KNOW KNOWL-edge KNOWN KNOWS

LAND LAN-guage LARGE LAST LATE LAT-er LAUGHED LAUGH-ing LAUN-dry LAWN LAY LEAD LEAD-er LEARN LEAST
LEAVE LEAVES LED LEFT LEGS LEND LESS LES-son LET LEV-el LID LIE LIFE LIFT LIGHTS LIKE LIKED LIKE-ly
LINE LIP LIPS LIST LIS-ten LIVE LIVED LIV-ing LO-cal LOCK LONE-ly LONG LONG-er LOOK LOOKED LOOK-ing
LOOSE LOSE LOST LOT LOUD LOVED LOVE-ly LOW LUCK-y LUNCH

MAD MADE MAIL MAIN MAKE MAKES MAK-ing MA-ma MAN MAN-age MAN-y MARK MAR-ried MAR-ry MATCH MATH
MAT-ter MAY-be MEAL MEAN MEANT MEA-sure MEAT MED-i-cine MEET MEET-ing MELT MEM-ber MEN MEN-u MESS
MES-sage MET MET-al MICE MID-dle MIGHT MILE MIL-lion MIND MINE MIN-utes MIR-ror MISS MOD-ern MOM
MO-ment MOM-my MON-day MON-ey MON-ster MONTH MORE MOST MOTH-er MOUTH MOVE MOVED MOV-ie MOV-ing MUCH
MUM

NAMES NA-tion NEAR-ly NEC-es-SAR-y NEED NEED-ed NEI-ther NER-vous NEXT NICE NIECE NIGHTS NINE-ty
NONE NOR-mal NOT NO-tice NO-where NURSE

OF-fice OF-fi-cer OF-ten OH O-KAY/o-KAY OLD-er O-pened OP-po-site OR-ange OR-der OR-di-NAR-y OTH-er
OTH-ers our/OUR OURS our-SELVES OUT-side/out-SIDE OWE OWN OWN-er

PACK PAGE PAID PAIN PAINT PAIR PAL-ace PAN PANTS PA-pa PAR-ent PAR-ents PART PART-ner PAR-ty PASS
PAST PAS-ta PA-tient PAY PEACE PEACH PEN PEN-cil PEO-ple PER-son PET PHONE PHO-to PICK PIC-ture
PIECE PIN PINK PIZ-za PLACE PLAIN PLAN PLANE PLAN-et PLANT PLAS-tic PLATE PLAY PLAYED PLAY-er
PLAY-ing PLEASE PLEA-sure PLEN-ty POCK-et PO-em POINT po-LICE POOL POOR POP POP-u-lar POS-si-ble
POST POUND POUR POW-er PRAC-tice PRAY pre-PARE PRES-i-dent PRESS PRET-ty PRICE PRINCE PRIN-cess
PRIZE PROB-a-bly PROB-lem PRO-gram PROM-ise pro-TECT PROUD PUB-lic PULL PUP-py PUR-ple PUR-pose
PURSE PUSH PUT PUZ-zle

QUES-tions QUICK-ly QUIT QUITE

RACE RAIN-ing RAIN-y RAISE RAN RAT RATE RATH-er RAW REACH READ READ-ing READ-y REAL RE-al-ize
REAL-ly/RE-al-ly REA-son re-CEIVE RE-cent RED re-MAIN re-MIND re-MOVE RENT re-PORT re-SPECT REST
re-SULT RICH RIDE RIGHT RISE RODE ROLL ROOM ROOT ROUGH ROUND ROW ROY-al RUB RUDE RULE RUN-ning

SAD SAFE SAID SAL-ad SALE SAME SANG SAT SAUCE SAVE SAW SAY SAY-ing SAYS SCARED SCARF SCHOOL SCI-ence
SCIS-sors SCORE SCREAM SCREEN SEARCH SEA-son SEAT SEC-ond SE-cret SEE SEED SEE-ing SEEM SEEMED SEEN
SELL SEND SENSE SENT SEN-tence SE-ri-ous SERVE SER-vice SET SEV-en SEV-en-TEEN SEV-en-ty SHAKE SHAPE
SHARE SHARK SHARP SHEET SHELF SHELL SHINE SHIP SHIRT SHOES SHOP SHOP-ping SHORE SHORT should/SHOULD
SHOUT SHOW SHOW-er SHUT SHY SICK SIDE SIGHT SIGN SI-lence SI-lent SIL-ly SIM-ple SINCE SING SING-ing
SIN-gle SINK SIR SIS-ter SIT SIT-ting SIX-ty SIZE SKIN SKIRT SLEEP SLEEP-ing SLEEP-y SLEPT SLIDE
SLIP SLOW SLOW-ly SMALL SMART SMELL SMILE SMOKE SMOOTH SNACK SNAKE SOAP SOC-cer SOCKS SO-fa SOFT
SOLD SOL-dier SOME-bod-y SOME-how SOME-one SOME-thing SOME-times SOME-where SON SONGS SOON SOR-ry
SORT SOUL SOUND SOUR SOUTH SPACE SPEAK SPE-cial SPEED SPELL SPEND SPENT SPOKE SPORT SPOT SPRING
SQUARE STAGE STAIRS STAND STARS START START-ed STATE STA-tion STAY STEAL STEPS STICK STILL STOM-ach
STOOD STOP STOPPED STORE STO-ries STO-ry STOVE STRAIGHT STRANGE STRANG-er STREAM STREET STRING
STRONG STU-dent STUD-y STUFF SUCH SUD-den SUIT SUN-day SUN-ny SUN-set SUN-shine sup-PORT SURE
SWEAT-er SWEEP SWEET SWIM SWIM-ming SYS-tem

TAIL TAKE TAK-en TAK-ing TALK TALK-ing TALL TASTE TAUGHT TAX-i TEACH TEACH-er TEAM TEAR TEARS TEETH
TELL TEN TEN-nis TENT TER-ri-ble TEST THANK THANKS their/THEIR THEN there/THERE THESE they/THEY
THICK THIN THING THINGS THINK THINK-ing THIRD THIRST-y THIR-ty this/THIS THOSE THOUGH THOUGHT
THOU-sand THREE THREW THROAT through/THROUGH THROW THURS-day TI-dy TIE TIGHT till/TILL TIMES TI-ny
TIP TIRED TOES TOI-let TOLD TONGUE TOO TOOK TOOL TOOTH TOP TO-tal TOUCH TOUGH to-WARD TOW-er TOYS
TRACK TRAF-fic TRAV-el TREA-sure TREAT TREES TRIED TRIP TROU-ble TROU-sers TRUCK TRUE TRUST TRUTH
TRY TRY-ing TUES-day TURN TURNED TWELVE TWEN-ty TWICE TWIN TYPE

UN-der-STOOD un-HAP-py un-U-su-al USED US-ing U-su-al U-su-al-ly

va-CA-tion VAL-ue VEG-eta-ble VER-y VID-e-o VIS-it VOTE

WAIT WAIT-ing WAKE WALK WALKED WALK-ing WALL WAL-let WANT WANT-ed WANTS WAR WARM WARN WASH WASTE
WATCH WATCH-ing WAY WEAK WEAR WEDNES-day WEEK WEEK-end WEIGHT WEL-come WENT were/WERE WEST WET WHAT
when/WHEN WHERE WHETH-er which/WHICH WHILE WHITE who/WHO WHOLE WHOSE WHY WIDE WIFE WILD WIN WINE
WING WINGS WIN-ner WIPE WISE WITCH WOKE WOM-an WOM-en WON WON-der WOOD-en WOODS WORDS WORE WORK
WORKED WORK-er WORK-ing WORLD WORM WOR-ried WOR-ry WORSE WORST WORTH WOW WRAP WRIST WRITE WRIT-er
WRIT-ing WRIT-ten WRONG WROTE

YEAH YEARS YOUNG-er YOURS
