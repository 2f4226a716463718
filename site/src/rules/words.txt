ACE ACT AGE AID AIM AIR ALE ALL ANT ANY APE ARC ARM ART ASH ASK ATE AXE BAD BAG BAN BAR BAT BAY BED
BEE BEG BET BID BIG BIN BIT BOA BOW BOX BOY BUD BUG BUN BUS BUY CAB CAN CAP CAR CAT COD COG CON COT
COW COY CRY CUB CUE CUP CUT DAM DAY DEN DEW DIG DIM DIP DOE DOG DOT DRY DUE DUG DUO DYE EAR EAT EEL
EGG EGO ELF ELK ELM END ERA EVE EYE FAN FAR FAT FEE FEW FIG FIN FIR FIT FIX FLU FLY FOE FOG FOX FRY
FUN FUR GAP GAS GEL GEM GET GIN GUM GUT GUY GYM HAM HAT HAY HEN HID HIP HIT HOG HOP HOT HUB HUE HUG
HUM HUT ICE ICY ILL IMP INK INN ION IVY JAB JAM JAR JAW JAY JET JIG JOB JOG JOY JUG KEG KEY KID KIN
KIT LAB LAD LAP LAW LAY LEG LET LID LIE LIP LIT LOG LOT LOW MAD MAN MAP MAT MAY MEN MET MIX MOB MOM
MOP MOW MUD MUG NAB NAG NAP NAY NET NEW NIL NIP NOD NOT NOW NUN NUT OAK OAR OAT ODD ODE OFF OIL OLD
ONE ORB ORE OUT OWE OWL OWN PAD PAL PAN PAW PAY PEA PEG PEN PET PIE PIG PIN PIT POD POP POT PRO PRY
PUB PUN PUP PUT RAG RAM RAN RAP RAT RAW RAY RED RIB RID RIG RIM RIP ROB ROD ROT ROW RUB RUG RUM RUN
RUT RYE SAD SAG SAP SAT SAW SAY SEA SEE SET SEW SHY SIN SIP SIR SIT SIX SKI SKY SLY SOB SON SOW SOY
SPA SPY SUM SUN TAB TAG TAN TAP TAR TAX TEA TEE TEN TIE TIN TIP TOE TON TOP TOW TOY TRY TUB TUG TWO
URN USE VAN VAT VET VOW WAG WAR WAX WAY WEB WED WET WIG WIN WIT WOE WOK WON YAK YAM YES YET ZAP ZEN
ZIP ZOO

ABLE ACHE ACID ACRE AGED ALLY ALOE ALTO ARCH AREA ARMY ATOM AUNT AURA AUTO AWAY AXLE BABY BACK BAIL
BAIT BAKE BALD BALL BAND BANG BANK BARE BARK BARN BASE BATH BEAD BEAK BEAM BEAN BEAR BEAT BEEF BEER
BEET BELL BELT BEND BEST BIKE BILL BIRD BITE BLOT BLOW BLUE BLUR BOAR BOAT BODY BOIL BOLD BOLT BOND
BONE BOOK BOOM BOOT BORE BORN BOSS BOWL BRAG BREW BRIM BUCK BULB BULL BUMP BUNK BURN BUSH BUSY BUZZ
CAFE CAGE CAKE CALF CALL CALM CAME CAMP CANE CAPE CARD CARE CART CASE CASH CAST CAVE CELL CENT CHAT
CHEF CHEW CHIN CHIP CHOP CITY CLAM CLAN CLAP CLAW CLAY CLIP CLOG CLUB CLUE COAL COAT CODE COIL COIN
COLA COLD COLT COMB COME CONE COOK COOL COPE COPY CORD CORE CORK CORN COST COVE COZY CRAB CREW CRIB
CROP CROW CUBE CURB CURE CURL CUTE DALE DAME DAMP DARE DARK DART DASH DATE DAWN DEAL DEAR DEBT DECK
DEED DEEP DEER DENT DENY DESK DIAL DICE DIET DIME DINE DIRT DISH DIVE DOCK DOLL DOME DONE DOOM DOOR
DOSE DOVE DOWN DOZE DRAG DRAW DRIP DROP DRUM DUCK DUEL DUET DULL DUNE DUSK DUST DUTY EACH EARL EARN
EASE EAST EASY ECHO EDGE EDIT ENVY EPIC EVEN EVER EVIL EXAM EXIT FACE FACT FADE FAIL FAIR FAKE FALL
FAME FANG FARE FARM FAST FATE FAWN FEAR FEAT FEED FEEL FEET FELT FERN FILE FILL FILM FIND FINE FIRE
FIRM FISH FIST FIVE FLAG FLAP FLAT FLAW FLEA FLEE FLIP FLOP FLOW FOAL FOAM FOIL FOLD FOLK FOND FONT
FOOD FOOL FOOT FORK FORM FORT FOUR FOWL FREE FRET FROG FUEL FULL FUME FUND FURY FUSE FUSS GAIN GALE
GAME GANG GATE GAZE GEAR GERM GIFT GILL GIRL GIVE GLAD GLEE GLOW GLUE GOAL GOAT GOLD GOLF GONE GONG
GOOD GOWN GRAB GRAM GRAY GRID GRIM GRIN GRIP GRIT GROW GULF GULL GULP GUST HAIL HAIR HALF HALL HALO
HALT HAND HANG HARD HARE HARM HARP HATE HAUL HAWK HAZE HAZY HEAD HEAL HEAP HEAR HEAT HEEL HELM HELP
HERB HERD HERE HERO HIDE HIGH HIKE HILL HINT HIRE HISS HIVE HOLD HOLE HOLY HOME HONK HOOD HOOF HOOK
HOOP HOOT HOPE HORN HOSE HOST HOUR HOWL HUGE HULL HUNT HURT HUSH HYMN ICON IDEA IDLE IDOL INCH IRIS
IRON ISLE ITCH ITEM JADE JAIL JAZZ JEEP JEST JOIN JOKE JOLT JUMP JUNK JURY JUST KALE KEEN KEEP KELP
KICK KILN KILT KIND KING KISS KITE KIWI KNEE KNIT KNOB KNOT KNOW LACE LACK LADY LAIR LAKE LAMB LAMP
LAND LANE LARK LASH LAST LATE LAVA LAWN LAZY LEAD LEAF LEAK LEAN LEAP LEFT LEND LENS LESS LIAR LICK
LIFE LIFT LIKE LILY LIMB LIME LIMO LIMP LINE LINK LINT LION LIST LIVE LOAD LOAF LOAN LOCK LOFT LOGO
LONE LONG LOOK LOOM LOOP LOOT LORD LORE LOSE LOSS LOST LOUD LOVE LUCK LULL LUMP LUNG LURE LURK LUSH
LUTE LYNX MADE MAID MAIL MAIN MAKE MALL MALT MANE MANY MARE MARK MART MASH MASK MASS MAST MATE MATH
MAZE MEAL MEAN MEAT MEET MELT MEMO MEND MENU MEOW MESA MESH MESS MICE MILD MILE MILK MILL MIME MIND
MINE MINK MINT MISS MIST MITT MOAN MOAT MOCK MODE MOLD MOLE MONK MOOD MOON MOOR MORE MOSS MOST MOTH
MOVE MUCH MULE MUSE MUST MUTE MYTH NAIL NAME NAVY NEAR NEAT NECK NEED NEON NEST NEWS NEWT NEXT NICE
NINE NODE NONE NOOK NOON NOSE NOSY NOTE NOUN NOVA OATH OBEY OBOE ODOR OGRE OILY OKAY OMEN OMIT ONCE
ONLY ONTO OOZE OPAL OPEN OVAL OVEN OVER PACE PACK PACT PAGE PAID PAIL PAIN PAIR PALE PALM PANE PARK
PART PASS PAST PATH PAVE PAWN PEAK PEAR PEAT PECK PEEL PEER PERK PEST PICK PIER PIKE PILE PILL PINE
PINK PINT PIPE PITY PLAN PLAY PLEA PLOT PLOW PLOY PLUG PLUM PLUS POEM POET POKE POLE POLL POLO POND
PONY POOL POOR PORK PORT POSE POSH POST POUR PRAY PREY PROP PUFF PULL PULP PUMA PUMP PUNK PURE PURR
PUSH QUIT QUIZ RACE RACK RAFT RAGE RAID RAIL RAIN RAKE RAMP RANK RANT RARE RASH RATE RAVE READ REAL
REAP REAR REED REEF REEL RELY RENT REST RICE RICH RIDE RIFT RIND RING RINK RIOT RIPE RISE RISK ROAD
ROAM ROAR ROBE ROCK RODE ROLE ROLL ROOF ROOK ROOM ROOT ROPE ROSE ROSY RUBY RUDE RUIN RULE RUNE RUNG
RUSE RUSH RUST SACK SAFE SAGA SAGE SAID SAIL SALE SALT SAME SAND SANE SASH SAVE SCAN SCAR SEAL SEAM
SEAT SEED SEEK SEEM SEEN SELF SELL SEND SENT SHED SHIN SHIP SHOE SHOP SHOT SHOW SHUT SICK SIDE SIGH
SIGN SILK SILL SILO SILT SING SINK SITE SIZE SKID SKIN SKIP SLAB SLAM SLAP SLED SLIM SLIP SLIT SLOT
SLOW SLUG SMOG SMUG SNAG SNAP SNIP SNOW SNUG SOAK SOAP SOAR SOCK SODA SOFA SOFT SOIL SOLD SOLE SOLO
SOME SONG SOON SOOT SORE SORT SOUL SOUP SOUR SPAN SPIN SPOT SPUR STAR STAY STEM STEP STEW STIR STOP
STUB STUN SUCH SUIT SULK SURE SURF SWAN SWAP SWAY SWIM TACK TACO TAIL TAKE TALE TALK TALL TAME TANK
TAPE TART TASK TAXI TEAL TEAM TEAR TEEN TELL TEND TENT TERM TEST TEXT THAW THIN THUD TICK TIDE TIDY
TIER TILE TILL TILT TIME TINT TINY TIRE TOAD TOIL TOLD TOLL TOMB TONE TOOL TORE TORN TOSS TOUR TOWN
TRAM TRAP TRAY TREE TREK TRIM TRIO TRIP TROT TRUE TUBA TUBE TUCK TUNA TUNE TURF TURN TUSK TWIG TWIN
TYPE UGLY UNDO UNIT UPON URGE USED USER VAIN VALE VANE VARY VASE VAST VEAL VEER VEIL VEIN VENT VERB
VERY VEST VETO VIAL VIBE VICE VIEW VILE VINE VISA VOID VOLT VOTE WADE WAGE WAIL WAIT WAKE WALK WALL
WAND WANE WANT WARD WARM WARN WARP WART WARY WASH WASP WATT WAVE WAVY WEAK WEAR WEED WEEK WEEP WELD
WELL WEST WHIM WHIP WICK WIDE WIFE WILD WILL WILT WIND WINE WING WINK WIPE WIRE WISE WISH WISP WOLF
WOOD WOOL WORD WORK WORM WORN WRAP WREN YARD YARN YAWN YEAR YELL YETI YOGA YOLK ZEAL ZERO ZEST ZINC
ZONE ZOOM

ACORN ACTOR ADORE AFTER AGENT AISLE ALARM ALERT ALIBI ALIEN ALIVE ALLEY ALOFT ALONE ALONG ALOUD
ALTAR AMBER ANGEL ANGER ANGLE ANKLE APPLE APRON ARENA ARGUE ARISE AROMA ARROW ASIDE ATLAS ATTIC
AVERT AWAKE AWARD BACON BADGE BAGEL BAKER BANJO BARON BASIL BASIN BEACH BEARD BEAST BEGAN BELOW
BENCH BERRY BIRCH BLACK BLADE BLAME BLANK BLAST BLAZE BLEND BLINK BLISS BLOCK BLOOM BLUES BOARD
BOAST BONUS BOOST BOOTH BRAIN BRAKE BRASS BRAVE BREAD BREAK BRICK BRIDE BRINE BRING BROOK BROOM
BROWN BRUSH BURST CABIN CABLE CAMEL CANAL CANDY CANOE CARGO CAROL CARRY CATCH CAUSE CEDAR CHAIN
CHAIR CHALK CHANT CHARM CHART CHASE CHEAP CHEAT CHECK CHEER CHESS CHEST CHIEF CHILD CHILI CHILL
CHIME CHOIR CHORD CHORE CIDER CIGAR CLAIM CLASH CLASS CLEAN CLEAR CLERK CLIFF CLIMB CLOAK CLOCK
CLOSE CLOTH CLOUD CLOWN COACH COAST COBRA COCOA COLOR COMET CORAL COUCH COUNT COURT COVER CRAFT
CRANE CRASH CRATE CRAWL CREAM CREEK CREST CRIME CRISP CROOK CROSS CROWD CROWN CRUMB CRUST CURSE
CURVE DAILY DAIRY DAISY DANCE DELAY DELTA DEMON DENIM DEPOT DIARY DINER DISCO DITCH DIVER DONOR
DONUT DOUBT DOUGH DOZEN DRAFT DRAIN DRAMA DREAM DRESS DRIFT DRILL DRINK DRIVE DRONE DUSTY EAGER
EAGLE EARLY EARTH EASEL EERIE EIGHT ELBOW ELDER ELITE ELOPE EMBER EMPTY ENEMY ENJOY ENTER ENTRY
EQUAL ERASE ERROR EVENT EXTRA FABLE FAINT FAIRY FAITH FALSE FANCY FEAST FENCE FERRY FEVER FIELD
FIERY FIGHT FINAL FIRST FLAME FLARE FLASH FLEET FLINT FLOAT FLOCK FLOOD FLOOR FLOUR FLUTE FOCUS
FORGE FOUND FRAME FRESH FRONT FROST FROWN FRUIT GENIE GHOST GIANT GLARE GLASS GLEAM GLIDE GLINT
GLOOM GLORY GLOVE GOOSE GRACE GRADE GRAIN GRAND GRAPE GRASS GRAVE GRAVY GREAT GREED GREEN GREET
GRILL GROAN GROOM GROVE GROWL GUARD GUESS GUEST GUIDE HABIT HAPPY HASTE HATCH HAUNT HAVEN HEART
HEAVY HEDGE HELLO HERON HINGE HOIST HONEY HONOR HORSE HOTEL HOUND HOUSE HUMAN HUMOR HURRY ICING
IDEAL IGLOO IMAGE INLET INNER IRONY IVORY JEANS JELLY JEWEL JOKER JUDGE JUICE KNIFE KNOCK LABEL
LANCE LARGE LASER LASSO LATCH LATER LAUGH LAYER LEARN LEASE LEAST LEAVE LEDGE LEMON LEVEL LEVER
LIGHT LILAC LIMIT LINEN LINER LLAMA LOBBY LOCAL LODGE LONER LOOSE LOTUS LOVER LOYAL LUCKY LUNAR
LUNCH MAGIC MAJOR MANGO MANOR MAPLE MARCH MARSH MATCH MAYOR MEDAL MELON MERCY MERIT MERRY METAL
METER MIGHT MINER MINOR MINUS MIRTH MISER MISTY MODEL MOIST MONEY MONTH MOOSE MORAL MOTEL MOTOR
MOTTO MOUND MOUNT MOUSE MOUTH MOVIE MURAL MUSIC NACHO NASTY NERVE NEVER NIGHT NOBLE NOISE NOMAD
NORTH NOTCH NOVEL NURSE OASIS OCEAN OFFER OFTEN OLIVE ONION ONSET OPERA ORBIT ORDER ORGAN OTHER
OTTER OUNCE OUTER OWNER PAINT PANEL PANIC PAPER PARTY PASTA PASTE PATCH PATIO PAUSE PEACE PEACH
PEARL PECAN PEDAL PENNY PERCH PERIL PETAL PHONE PHOTO PIANO PIECE PILOT PINCH PIZZA PLACE PLAIN
PLANE PLANK PLANT PLATE PLAZA POINT POKER POLAR PORCH POWER PRANK PRESS PRICE PRIDE PRIME PRINT
PRIZE PROOF PROUD PRUNE PULSE PUNCH PURSE QUEEN QUEST QUICK QUIET QUILT QUOTE RADAR RADIO RAINY
RAISE RALLY RANCH RANGE RAPID RAVEN RAZOR REACH REACT READY REALM REBEL RELAX RELAY RELIC REPLY
RESET RHINO RHYME RIDER RIDGE RIGHT RINSE RIVAL RIVER ROAST ROBIN ROBOT ROCKY RODEO ROGUE ROOST
ROUGH ROUND ROUTE ROVER ROYAL RULER RUMOR RURAL RUSTY SAINT SALAD SALON SALSA SALTY SANDY SATIN
SAUCE SAUNA SCALE SCARE SCARF SCENE SCENT SCONE SCOOP SCOPE SCORE SCORN SCOUT SCRAP SEVEN SHACK
SHADE SHADY SHAKE SHALE SHAME SHAPE SHARE SHARK SHARP SHAVE SHEEP SHEET SHELF SHELL SHIFT SHINE
SHINY SHIRT SHOCK SHOOT SHORE SHORT SHOUT SIEGE SIGHT SILLY SINCE SIREN SKATE SKILL SKIRT SKULL
SLATE SLEEK SLEEP SLEET SLICE SLIDE SLIME SLOPE SLOTH SMALL SMART SMELL SMILE SMOKE SNACK SNAIL
SNAKE SNARE SNEAK SNORE SNOUT SNOWY SOLAR SOLID SOLVE SONIC SORRY SOUND SOUTH SPACE SPADE SPARE
SPARK SPEAK SPEAR SPEED SPELL SPEND SPICE SPIKE SPILL SPINE SPITE SPOIL SPOON SPORT SPOUT SPRAY
SPREE STACK STAFF STAGE STAIN STAIR STAKE STALE STALL STAMP STAND STARE START STATE STEAK STEAL
STEAM STEED STEEL STEEP STEER STERN STICK STILL STING STOCK STOLE STONE STOOL STORE STORK STORM
STORY STOUT STOVE STRAW STRAY STRIP STYLE SUGAR SUITE SUNNY SUPER SWAMP SWARM SWEAT SWEEP SWEET
SWIFT SWING SWORD SYRUP TABLE TASTE TEACH TEASE TEETH TEMPO TENOR TENSE THANK THEFT THEME THIEF
THING THINK THIRD THORN THREE THROW THUMB TIGER TIGHT TIMER TIRED TITLE TOAST TODAY TOKEN TONIC
TOOTH TORCH TOTAL TOTEM TOUCH TOUGH TOWEL TOWER TRACE TRACK TRADE TRAIL TRAIN TRAIT TREAT TREND
TRIAL TRIBE TRICK TROLL TROOP TROUT TRUCE TRUCK TRUNK TRUST TRUTH TULIP TUTOR TWICE TWINE TWIST
UNCLE UNDER UNION UNITE UNTIL UPSET URBAN USUAL VALET VALID VALUE VALVE VAPOR VAULT VENOM VERSE
VIDEO VILLA VINYL VIOLA VIPER VISIT VISOR VISTA VITAL VOCAL VOICE WAFER WAGON WAIST WALTZ WASTE
WATCH WATER WEARY WEAVE WEIRD WHALE WHEAT WHEEL WHILE WHIRL WHITE WHOLE WIDOW WINDY WITCH WOMAN
WORLD WORRY WORST WORTH WRECK WRIST WRITE WRONG YACHT YEARN YEAST YIELD YODEL YOUNG YOUTH ZEBRA
