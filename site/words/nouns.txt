abacus abalone abbey abbot abet abhor ability abode absence absolute abuser abut abyss acacia
academy accident accuser acid acme acne acorn acre acreage acrobat acting active activity actor
actress actual acute adage adagio adapter adder addition adept adherer adieu admin admiral admirer
admit adobe adopter adorer adult advent adverb advice adviser aeon aerial aerosol affair after agape
agar agate agave agency agenda aging agony agreer ague aha ahem ahoy aider ailment aimer airline
airplane airport airship alas albino album alchemy alcohol alcove alder ale algebra aligner alkali
all allegro allergy alley allot almanac almond aloe aloha alp alpaca alpha alphabet alpine altar
alterer altitude alto alum amateur amazon amber ambient ambition ambler amenity amigo amity ammo
amnesia amoeba ampere amulet amuser anagram analog anatomy ancestor anchovy ancient andante android
anecdote anemone angel angler angora angst animal anise aniseed ankh annoyer annual annul anode anon
anorak ant ante anteater antelope antenna anther anti antic antler anvil anxiety anybody anything
anyway aorta apathy apex aphid apiary apology apostle app appetite applause apple applier apricot
apron apse aqua aquarium aquatic arable arbor archer archery arctic ardor are area arena argent
argon arguer argument aria arise ark armada armer armful armorer armory armpit armrest army aroma
aromatic arpeggio arrival arsenal arsenic arson art artery artisan artist artiste artwork ascent
ascetic ascot ashtray aside asker asp aspen aspic aspirin assayer asset assurer aster asteroid
asthma astral asylum ate atelier atheist athlete atlas atoll atom atomic atrium attic attitude
auburn audible audience audio auditor auger aught auk aunt auntie aura aurora auto autumn avatar
avenger avenue aver avian aviary aviator avocado avoider awake awarder awl awning axiom axle axon
aye azalea azure
babbler babe baboon bachelor backbone backer backup bacon baffler bagel baggage bagger baggy bagpipe
baguette bah baker bakery balcony baler ballad balladry baller ballet balm balsa bamboo banana
bandana bandit bane banger bangle banjo banker banyan baritone barker barley barnacle baron barren
barrier barrow basalt baseball basement basic basil basin basket bass basset bassoon baster bastion
bather bathroom bathtub batik baton battery battler bauble baud bayou bazaar beagler beak beaker
beamer beaner beanie bear bearer beast beat beater beau beauty become bedbug bedder bedlam bedrock
bedroom bedside bedtime bee beech beehive beeper beer beet beetroot befall befit beget begin begone
begonia behavior behest behind behold being belfry belie belief beloved beluga bender bent beret
berg berserk beryl beset beside beta between beverage bevy bible bicep bid bidder bier biker bikini
bile bilker biller billion binary bind binder bingo bio biology biome bionic biped birder birdie
birthday birther biscuit bisque bistro bit bite biter blabber blah blamer blaster blazer bleak bleed
bleeder bleeper blender blimp blinker bliss blizzard bloater bloc blocker blogger bloke blond blonde
bloomer blotter blow blower bluebell bluebird blusher boa boar boarder boaster boater bobbin bobcat
bod bodice boiler bole bolero boll bolus bomber bonanza bonbon bonder bonfire bongo bonsai bonus
boogie bookcase booker booklet boomer boon boor booster booth booty boozer bopper borate boredom
borer borough boson bossy bot botany botcher bottler bough bouncer bounder bounty bouquet bourbon
bout bovine bowel bowler boxcar boxer boy bozo bra bracelet bracer bracken brae brander brash brassy
brat bravery brawler brawn brazer breadth break breaker breed breeder brevity brewer brewery briber
bridal bride brier brig bright bring bringer brink briny brioche brisket bro broad broccoli brogue
broiler bronco bronzer brooch brooder broth brow brownie browser bruiser buckler budgie buggy bugler
build builder building bulldog bullion bumbler bun bungee bungler bunion bunny bunter bunting bureau
burger burglar burial burl burlap burner burro bursar burst bus business busker buster butane
buttery buy buyer buzzard buzzer bye bygone bylaw byre byte byway
cabal cabana cabaret cabinet cacao cackler cactus cad caddie cadet cadger cadre cafe cager cairn
cajoler caliber caller callow calorie cam camel camera camper campfire campus canal canary cancer
candler caner canine canner canon canto canyon cape capital capon caprice capstan captive captor car
carafe caramel carat caravan caraway carbon cardamom carder cardinal carer caribou carmine carnage
carnival carob caroler carousel carpal carpel carper carrel carriage carrier carrion carrot cartel
carter carver casein cashew casing casino cast castanet caste caster castor casual catch catcher
category caterer catfish catnap catnip catty caulker causal causer cavalry caveat caver caviar
caviler cavity cayenne cedar ceder ceiling celery celesta cellist cello cemetery cent centaur
central centrer century ceramic cereal ceremony cerise chalet chalice changer chanter chapel chard
charger charity charmer chaser chasm chateau cheater checker cheddar cheerer cheetah chemical
chemist cherry cherub chess chest chestnut chewer chi chick chickpea chicory chief chiffon chilly
chimer chimney chimp china chintz chipmunk chipper chit chive chocolate choice choker chomper choose
chooser chopper choral chorale chowder chronic chummy churner chutney ciao cicada cider cigar cinema
cinnamon circlet circular circus cistern citadel citizen citron citrus city civet civic clad claimer
clan clanger clapper clarinet clarity classic clause clearing cleaver clef clergy cleric cliche
clicker client cliff climate climber clime cling clinger clinic clinker clipper cloche clocker
cloner clove clover clubber clunker coaster coater coaxer cobber cobbler cobra cobweb cocoa coconut
coda coder coed coercer coffee cognac cohort coif coiner cola cold colic college collie cologne
colon colonel colony colt column coma comber combo come comedian comedy comer comet comic comma
commit common compel composer compote computer comrade concave concept concerto concord concur condo
condor conduit confer conger conic conical conifer conker conquest constant consul consumer control
convent cookbook cooker cookery cookie cooler coot copier coracle coral cordial corer corgi corker
corm cornea cornet corona corpse corral corridor corsage corsair cosine cot cote cougar council
country county coup coupe coupler coupon courage courser courter cousin coven covert covey coward
cowbell cowboy coyote cozy crabber cracker crag crammer cranium crasher cravat crawler crazy creamer
creation creative creator creature credo creed creek creep creeper creepy creole crescent cress
crevice crewel cribber crier criminal critic croaker crocus croft crofter crone crony crooner
cropper crouton crude cruel cruelty cruet cruiser crummy crumpet crusher crusty crux crypt crystal
cuber cubic cubicle cubit cucumber cud cuisine culprit cult cumin cunning cupboard cupcake cupful
cupid cur curator curer curfew curio curler curlew currant current cursive cusp custard custody
custom customer cut cute cuticle cutie cutlass cutlery cutlet cutter cyan cyborg cyclist cyclone
cygnet cylinder cymbal cynic cypress cyst czar
dabbler dace dad daddy dado daffodil dahlia daily dainty dairy daisy dale dallier damager dame
damsel damson dancer dandy dangler danish darer darkness darling darner darter dasher dater datum
dauber daughter dawdler day daybreak daytime dazzler deadpan deal dealer dear dearth death debar
debaser debater debt debtor debug decade decal decanter deceit decency decibel decider decimal
decker decoder decor decorum decrier deep defacer defamer defer deficit defier defiler definer
degree deity delayer deli delicate delivery dell delta delver demon demur denial denier denim
density dental dentist denuder deposer depot depth deputy derby derider designer desirer desk despot
dessert destiny deter device deviser dhow diagonal diagram dialect dialogue diameter diary diatom
diction die dietary dieter dig digger digit digital dignity dilemma dill dime diner dinghy dingo
dingy dinky dinosaur diode diploma dipole dipper director dirk dirt disaster disc disk dispel
distaste distil district ditty diva divan divider divot doc docent docker dodger dodo doe doer dogma
doily dojo dollar dolmen dolphin dolt domain domestic donkey donor donut doodler doorbell doormat
doorstep doorway doper dork dorm dormant dormer dorsal dory dosage dossier dotage doter doubler
doubter dough doughnut dove dowdy downer downhill downpour dowry dowser dozen dozer drab drafter
dragon drainer drake dram drama dramatic draper draw drawer drawing dreamer dredger dresser dressing
drier drifter driftwood driller drink drinker drive driver droll drooler droplet dropper dross
drought drover drubber druid drummer drunk dryad dryer dual dubber duchess duchy duckling dud due
dueler duet duffer dug dugout duke dulcet dumper dumpling dumpy dunce dune duo duper durable
duration duress duster dustpan duty duvet dwell dweller dyad dyer dynamic dynasty
ear earache eardrum earful earl earlobe early earnest earring earwig easel easy eat eater eatery
eave ebony echoer eclair ecology economy ecstasy edger edible edict edifice edifier edition editor
eel effigy effort eggnog eggplant eggshell ego egoist egret eider eight eighteen eighth eighty elan
eland elastic elation elder elderly election elector electric electron elegy element elephant
elevator eleven elfin elite elixir elk ell ellipse elm embassy embed ember emblem embryo emerald
emery emir emit emoji emotion empathy emperor empire employee empress emu enabler enclave encoder
ender endive enemy energy engine enigma enmity ennui enrol ensemble ensign ensurer enterer enticer
entire entity entrant entrap entree entropy entry envier envoy enzyme eon epee epic episode epistle
epitaph epitome equation equator equine equinox equip equity era eraser erasure erg ermine erosion
errand errant errata erratic error espresso essayer essence estate ester estuary eta etcher eternal
eternity ether ethic ethical ethnic euro evader evasion eve evening event evident evil ewe ewer
exalter exam excel exciter excuser exec exodus exotic expel explorer expo exposer extent external
extol extra extreme eyebrow eyelash eyelid eyer eyesore
fabric facade facial fact faction factory faculty fad fader failure fairway fairy faithful faker
falcon fall fallacy faller fame familiar family famine fanatic fanfare fang farce farina farmer
farmland fatty faucet faun fauna favorite fawner fealty feaster feat fed federal fedora feed feeder
feel feeler feeling feigner feline fella fellow felon felony female femur fen fencer fender fennel
fern fest festival feta fetcher fiance fiasco fiat fibber fiber fibre fiction fiddler fief fielder
fiend fiesta fifer fifteen fifth fifty fight fighter figment figurer filbert filer filler filly
filth final finale finch find finder finery finial finite fir firearm firefly firer fireside
firework first fiscal fisher fishery fitness five fixer fixture fjord flab flagon flair flak flaker
flamer flamingo flan flanker flapjack flapper flask flax flayer flea flee fleecer flew flier flimsy
fling flipper flitter floater floe flogger floppy flora floral floret florin florist flotsam flouter
flue fluent fluid flyer foe foghorn foible folder foliage folk folklore folly fondant fondue font
food footage footer footpath footstep forager forbid fore forehead foresee forger forgery forget
forgive forgoer formal format former formula forsake fort forte forty forum fossil foundry fount
four fourteen fourth foxglove foyer frail frailty framer franc fraud freedom freesia freeway freeze
freezer friar friction fridge friendly frigate frilly fro frolic frond frontal frontier frosting
frump fuchsia fulcrum fumbler funder funeral fungal fungus funny furlong furnace furor fury furze
fusion futon future
gadder gadget gaffer gagger gaiety gainer gait gaiter gala galaxy gale galleon gallery galley gallon
gambit gambler gamma gamut gangway gannet gantry gaper gar gardener gardenia garlic garnet garret
gasket gasper gasser gateau gateway gator gaudy gavel gawky gay gazebo gazelle gazer gecko geezer
gelatin gene general generic genetic genie genius genome genre gent gentian gentry geode geology
geometry geranium gerbil germ get getaway getter gherkin ghoul giant gibbon giblet giggler gilder
gilt gimmick gingham ginseng giraffe girder girl gist give given giver gizmo glacier glade gland
glassy glazer gleaner glee glen glider glob global globule glossy glover glower glucose gluer glum
gluten glutton glyph gnat gnome gnu goal goat gobbler goblet goblin god goddess goer goggler gold
goldfish golfer golly gondola goner good goodbye goodness goody goon gopher gorilla gorse gosh
gosling gospel goth gouger gourd gourmet gout grabber grad grader gradient gradual grafter grail
gram grammar granary grand grandma grandpa grange granite granny granter granule grape graphic
grater gratin gravity gravy grazer greaser great grebe greed greeter greeting gremlin grenade grid
griefer griever griffin grind grinder griper gripper gristle gritter grizzly groaner groat grocer
grocery groomer groper grotto grouper grouser grove grow grower growler growth grubber gruel grump
grunge guano guarder guardian guava guesser guff guider guild guilt guinea guise guitar gulch gulf
gullet gulper gumbo gumdrop gunk gunner guppy guru gusher guyer guzzler gym gymnast gypsum gyro
habitat hacker haddock hag haggler hailer hair haircut hairnet hairpin hake halibut halite hall
hallway halogen halyard hamlet hammock hamster handbag hander handful handler handout hanger hank
hard hardy harem harmonic harmony harper harpist harpy harrier hart hater hatred hatter hauler
haunter have haven haver havoc hawker hawthorn haywire hazel hazelnut hazer headache header headland
healer health hear hearer hearsay hearse heart hearth hearty heater heath heathen heather heaven
heaver heavy heckler hectare hectic hedgehog hedger hedgerow heeler heifer height heir heiress hell
helper hemline hemlock hemmer hemp hen her herb herbal herder heresy heritage hermit hernia heroic
heron herring hewer hexagon hiatus hibiscus hickory hideout hider high highland highway hiker hill
hillock hillside hilltop him hind hinter hippo hippy hirer history hit hitcher hitter hoarder hoaxer
hobbler hobby hobo hockey hod hoer hold holder holly holy homage honesty honeybee honeydew honker
honorer hoodie hoofer hoopla hooray hooter hopeful hopper horizon hormone hornet horrible horror
hospice hospital hostage hostile hotbed hotel hour hourly hovel how howler hub hubcap hue huh huller
human humanity humbug hummer hummus humus hundred hunk hunter hurdler hurler hurt husker husky
hussar hustler hyacinth hybrid hydra hydrant hyena hygiene hymnal hyper hyphen
ibex iceberg icecap icicle icing icon idea ideal identity idiom idiot idol idyll igloo igniter
ignorant iguana ilk ill illegal illness illusion imager imagery imam imbiber immune impala impasse
impel imperial imposer inane inbox incident incisor inciter income incomer incur indexer indie
indigo indoor inducer industry inert inertia infamy infant infer inferno infinite inflow influx info
infuser ingot ingrate inhaler injurer injury inker inkling inkwell inlay inlet inmate inn inner
inning innocent input inquest inquiry inroad inseam insect inset inside insider insight insole
insolent instant instep instil instinct insular insulin insurer intake integer integral intent inter
interim interior internal interval intoner intro invader inverse invoker inward ion iota ironer
irony island isle islet isobar isomer isotope issuer isthmus italic item ivory ivy
jackal jacker jackpot jaguar jailer jalopy jamboree jammer jangler janitor jasmine jasper jaunty
javelin jay jean jeep jerky jersey jester jetsam jetty jeweler jewelry jiffy jigger jitter jobber
jock joey jogger joiner joist joker jolter jonquil josher jotter joule jouster jowl jubilee judo
juggler juicer jujube jumbo jumper junction jungle junior juniper junker junta jurist juror just
justice jute
kale kangaroo kappa karat karma kart kazoo kebab keep keeper keepsake kelvin kerb kernel kestrel
ketch ketchup kettle keyer keyhole keypad khaki kicker kidder kidnap kidney killer kilo kilt kimono
kin kind kindness kindred kinetic kingdom kinship kiosk kisser kitchen kiter kith kitty kiwi knack
knave kneader kneecap kneeler knitter knob knocker know known koala kook krill kumquat
lab laborer lactose laddie lady ladybird ladybug lager lagoon laity lake lama lamprey lancer lancet
landau lander landlord lane language lantern lanyard lapdog lapel laptop larch larder large largo
larker lasagna laser lass latent latest latex latitude latrine latte laugher laughter laundry laurel
lava law lawn lawsuit lax lay layout lea leaden leader leaguer leakage leaker leaper learner
learning leaser least leaver lectern ledge ledger lee leek leeward leeway left leftover lefty legacy
legal legato legend leggy legion legume lei leisure lemma lemming lemon lemonade lemur lend lender
length lenient lenser lentil leopard leotard leper lessee let lethal lettuce levee leveler levier
levity lexicon liaison liar libeler liberal liberty library licence lichen lido lie liege lien
lifeboat lifeline lifetime lifter lightning lilac lily limb limerick limited limiter limo limpet
lineage linen liner lineup linker linnet lintel lion lioness lipid liqueur liquid lisper listener
litany lite liter literal literate litmus litre little livery lizard llama loader loafer loam loaner
loather lobber lobe local locale location locker locket lockout loco locust lode lodger logger logic
logical login logo loin lollipop lolly loner lonesome longing loo loofah looker lookout loon looter
lopper lore lorry lose loser loss lot lotion lottery lotto lotus lounger lout louver lovely lover
lowland loyalty lozenge luau lucky lucre luge luggage lugger lumbar lumen lunar lunatic lupin lupine
lurcher lurker lush luxury lychee lymph lynx lyre lyric
mac macaroni macaroon macaw macho mackerel macro madam madder madness maestro mafia mage magenta
maggot magic magma magnate magnet magnetic magnolia magnum magpie maid maiden mailbox mailer maimer
main mainland maize majesty majority make maker makeup malady malaria male malice mall mallard
mallet mallow mama mamba mammal mammoth manager manatee mandarin mandolin mane mange manger mangler
mango manhole mania maniac manic manna manner manor manse mansion manta mantel mantra manual manurer
maple mapper maraca marathon marcher mare marigold marimba marina marine mariner marker marlin
marmot marquee marriage married marrow marsh marten martin martini marzipan mascot masher masker
masque mastery mastic mastiff matador matcher mater material matey math matinee matron mattress
mauler mauve maxim maximum maybe mayfly mayhem mayor maypole mead meadow meal mealy mean meanie
meaning meat meatball mechanic medal meddler media medial median medic medical medicine medium
medley meerkat meet meeting melee melodic melody melon member meme memento memo memoir memorial
memory mender menial menu merchant mercy mere merger meringue merino mermaid mesa metal meteor
method metre metric metro mettle mic mica micro microbe midday midge midi midland midnight midst
midway midweek mien might migrant mild mile mileage military militia milker miller millet million
mimic mimicry mimosa minaret mincer minder miner mineral mini minim minimal minimum minion mink
minnow minster minstrel minter minuet minus minx miracle mirth miscast mischief miser misery misfit
mishap mislay mislead misread missal missile mission missive misstep mistake mister mistral mite
mitt mitten mixer mixture moaner mobile mocha mocker mockery modal modder mode modeler modem modern
modesty modular module mogul mohair moisture molar molder mole molecule mollusk molter mom moment
mommy money mongoose mongrel monk mono monocle monsoon monster month monthly monument moocher mood
moonbeam moped moper moraine moral morale morass moray more morel morn morning morrow morsel mortal
mosaic mosque mossy mote motel moth motif motley moulder moulter mountain mounter mourner mouser
movement mover movie mower mucus mud muddler mudslide muffin muffler mugger mulberry mullet multiple
mumbler mummer mummy muncher mundane mural murk museum musher music musical musician musket musky
muslin mussel must mustang mustard mutant mutt mutton mutual myopia myriad myrrh myrtle mystery
mystic myth
naan nacho nadir nagger naive namer nape napkin napper nappy narwhal nasal nasty nation national
native natural nature naught naughty nausea nave navel navy nay neap nebula necktie nectar needler
neon nephew nerd netter neuron neutral neutron new newbie newborn newt nibbler nicety nickel nicker
niece nifty night nimbus nine nineteen ninety ninja ninny ninth nipper nit nitrite noble nobody
nocturne node nodule noel noggin noir nomad nominal nominee none nonsense nook noon noonday normal
north norther northern nosher nostril nosy not notable notary notebook notepad nothing notion nougat
nought noun nova novel novelist novella novelty novice nozzle nuance nub nude nugget null numeral
nun nurser nursery nutmeg nutrient nutshell nutter nuzzler nylon nymph
oaf oak oat oatcake oath oatmeal obelisk oblate oblong oboe observer obstacle ocarina occur ocean
ocelot ochre octagon octal octane octave octet octopus ocular odd oddball oddity ode odium odor
odour odyssey offal offbeat offence offense offerer office official offset offside ogler ogre ohm
oilcan oiler ointment okapi okra old oldie oleander olive omega omelet omelette omit omnibus one
ongoing onion onrush onset onus onward onyx opacity opal opener opera opinion opium opossum opponent
opposite optic optimist optional opus oracle oral orange oration orator oratory orbital orbiter orc
orca orchard orchid ordeal orderly ordinal ordinary ore oregano organ organic origami origin
original oriole osier osprey ostler ostrich other otter ottoman ouch ounce our ouster outage outback
outcast outcome outcrop outcry outdoor outer outfit outgrow outing outlay outlet outlier outlook
outpost output outrun outsell outset outside outsize outward outwit oval ovary ovate ovation oven
over overall overcast overcoat overcome overeat overhead overhear overlap overlay overrun oversee
overtake overtime overture ovoid ovum owl owlet owner oxide oxtail
pacer packer pact paddler paddy padre paean paella pagan pageant pager pagoda pail painter painting
palace palate palette pallet pallor panda pane pang panic pansy panther pantry pap papa papaya
paperer paprika parable parader paradise paradox paragon parakeet parapet parasite parasol parer
parfait pariah parish parity parka parlor parlour parsec parser parsley parsnip parson partake
parter partial particle passer passion passive passport password pasta pastel pastime pastry pasty
pate patella path pathway patience patient patina patio patriot patrol patron patsy patty pavement
paver payable payday payee payer payload payment payroll pea peace peacock peanut pear pearly
peasant peat pecan pectin peculiar pedant peddler pedestal peeler peeper peerage pelican penalty
pendant penguin pennant penny pent pentagon peon peony percent pergola period perjury permit person
persona personal pert peruser peso pest pesto petal petite petrel petrol petter petty petunia pew
pewter phantom pharaoh phaser pheasant phew phial phobia phoenix physic physical pianist piano
piazza pic pica piccolo picker pickup picnic piebald pier piety pigeon piggy piglet pigpen pigsty
pigtail piker pilaf pillar pimento pimple pinball pinkie pinky pint pinto piper pipit pippin piracy
piranha piste pistil pistol piston pita pitcher pitfall pitier piton pixel pixie pizza placer plaid
planer planet plankton planner planter plaque plasma plastic platen plater platter platypus player
playpen plaza plea pleader pleb plenary plinth plodder plonker plotter plover ploy plugger plum
plumage plumber plunger plunker plural plus plush plywood poacher podium poem poet poetic poetry
pointer poker poky polar polecat poler policy polio politic pollen polo polygon polymer polyp pomp
poncho pone poodle popcorn pope poplar poplin popover popper poppy popular porch pork porridge
portable portal portent portico portrait poser positive posse possible possum postage postal
postcard poster posy potash potent potion pottery potty poultry pounder pouter poverty pox prairie
praiser praline pram prancer prank prat prater prawner prayer precept precious predator prefab
prefect prefer prelate prelim premium prepay presence preset presser prestige presto preteen
pretense pretzel pricer pricker prig primary primate primer primrose prince princess printer prior
priority priory priser prism prisoner prissy privacy private privy pro probable problem prodigy
producer product prof profound progeny program prom promo pronoun propane propel property prophet
proposal prose protein protocol proton proverb province prow prowess prowler prude pruner psalm psi
psychic public puce puck pudding puffer puffin puller pullet pulley pulpit pulsar puma pumper
pumpkin puncher pundit punk punnet punter pupil puppet puppy purger purist puritan purity purser
pursuer pursuit pusher puzzler pylon pyre python
quad quality qualm quantity quark quart quartet quartz quasar quay quester queuer quiche quick quid
quilter quince quintet quip quit quorum quota
rabbi rabble raccoon racer rad radar radial radian radiance radiator radical radish rafter raga
ragout raider railcar railing railway raiment rainbow raincoat raindrop rainfall raiser raisin rajah
rambler rampart ramrod ran rancher random ranger ranter rapid rapier rapper rapport raptor rapture
rarity rascal rash rasher raster rater ratio rational rattan ratter rattler ravager raver ravine
ravioli rawhide razor reaction reactor read reader real realism realist reality realm reamer reaper
rearer rebel rebuild rebus rebut recap recast receiver recipe recital reciter recluse recorder
recovery rector recur red redhead redraw reducer redwood reefer reeler refer refiner refit refuge
refugee refusal refuter regatta regency regent reggae regime regimen region regret regrow regular
rehab relater relation relative relaxer relic relief religion remake rematch reminder remit remnant
remote removal remover rend reneger renewal rental renter rep repast repay repel replica replier
reporter reptile republic requiem reread rerun resale rescuer resell resend reset resident residue
respite response retake retell retina retinue retiree retirer retrial retro reunion reveler revelry
revenue reverie reviler reviser revival revoker revue rewind rewrite rhapsody rhea rhino rho rhombus
rhubarb rhymer rhythm rial ribber ribbon ricer rich ricotta rid ride rider rifler rigger rigor
rigour rill rind ringer ringlet ringtone rink rioter ripper riptide rise riser risotto rite ritual
rivalry river riverbed riveter rivulet road roadside roadway roamer roan roarer roaster robber
robbery robin robot rocker rod rodent rodeo roe rogue role roller romaine romantic romper rood
roofer rooftop rookie roomer rooster rooter roper rose rosebud rosette rostrum rota rotary rotation
rotor rotter rotunda rouser router routine rover rowan rowboat rowdy rower royal royalty rubber
rubric ruby ruckus rudder ruffian rug ruler rum rummy rump rumpus run runaway rundown rune rung
runner runoff runt runway rupee ruse rusher rusk russet rustic rustler rye
saber sable sabre sac sachet saddler sadness safe safety saffron saga sage sago sailboat sailor
saint sake salad salami salary sale salient saline salmon salon saloon salsa saltine salver salvo
same samosa sampler samurai sandal sandbar sander sandpit sang sanity sapling sapper sapphire
sarcasm sardine sari sarong sash satchel satin satire satyr saucepan saucer sausage saute savanna
savant saver savior savory savoy sawmill sax say sayer scaffold scaler scalpel scalper scammer scamp
scandal scanner scanty scarab scarper scenario scene scenery scepter schema schemer scherzo scholar
schooner science scion scoffer scolder sconce scone scooper scooter scorer scorner scorpion scourer
scouter scow scraper scree screed scrip scruff sculler scurvy sea seabed seabird seagull seahorse
sealant sealer seamer seance seaport seashell seashore seaside seaward seaweed secant secrecy sect
security sedan sedge sediment seducer seeder seedling seek seeker seepage seer seiner seizer seizure
sell seller seltzer semester semi seminar senate senator send sender senior sensor sentinel sentry
sepal sepia septet septic sequel sequin serape seraph serenity serf sergeant serial serif sermon
serpent serum servant server servo sesame session setback settee setter settler setup seven seventh
seventy sewer sexer sextant sextet shad shah shake shaker shallot shallow shaman shank shanty shaper
shard sharer shaver shawl she shearer shed sheen sheik shekel sherbet sheriff sherry shifter
shilling shindig shiner shipment shipper shire shirker shiv shocker shoe shoot shooter shopper
shortage shot shotgun shouter shrew shrike shrine shrink shrub shut sibling sickle sidecar sidewalk
siege sierra siesta sifter sigma signer signet silage silent silicon silk sill silly silo simian
simile simple sine sinew singer singular sink sinker sinner sinus sipper sir siren sirloin sisal
sister sit sitar sitcom sitter six sixteen sixth sixty sizzler skater skein skeleton skeptic skier
skiff skill skillet skimmer skit skua skulker skull skylight skyline slammer slapper slasher slavery
slaw slayer sledder sleep sleeper sleight slicer slide slider slime sling slinger slink slipper
slitter sloe slogan slogger sloop sloth slugger slurry smacker small smasher smelter smiley smite
smith smithy smog smoker smoothie snapper snapshot sneaker sneezer sniffer sniper snippet snit snob
snogger snooper snoot snorer snorter snot snout snowdrop snowfall snubber snuffer social society
soda sofa softness softy soiree sol solid solitary solitude soloist solstice soluble solute solution
solvent solver somebody someone sometime somewhat son sonar sonata song songbird songster sonic
sonnet soother soprano sorbet sorcery sore sorrel sorter sortie sot souffle souk soul southern
souvenir soviet sower spa spacer spammer spaniel spanner sparrow spasm spate spatula speak speaker
spec special specific specimen specter speech speeder speller spend spender spewer sphere sphinx
spider spigot spin spinach spinal spine spinet spinner spire spitter spleen splicer spline split
spoiler spoke sponger spoofer spooler spoonful spotter spouse sprat sprayer spread spring sprite
squad squalor squat squib squid stabber stadium staffer stag stair stairway stalker stallion stamen
stamper stance stand standard stander stanza stapler stardom starer starfish starlet starling
starship starter stat static statue stature status statute stayer stead steak steal steamer steed
steeple stein stench stepper stereo stern sternum steroid stick sticker sticky stigma stile sting
stinger stink stinker stipend stirrer stirrup stoat stocker stocking stoic stoker stole stomper
stoner stooge stool storage storey stork stormer story stout stove straight strainer strait stranger
strategy streamer street strength stride strike striker striver strobe strudel stubble student
studier studio stumper stunner stupid stupor sturgeon sty styler stylist stylus sublet submit subset
subsidy subtext suburb subway success suckler suer suitcase suitor sulfate sulky sultan sultana
sumac summary summit sumo sump sunbeam sundae sundial sundown sundry sunrise sunroof sunset sunspot
suntan super superior supper surety surfer surgeon surgery surname surplus survival swain swami
swapper sward swarmer swatch swatter swear swearer sweater swede sweep sweeper sweet sweetie swift
swigger swim swimmer swine swing swinger sword sycamore syllable sylph symbol symmetry sympathy
symphony symptom synapse synod synonym syntax syrup system
tabby tablet tabloid tabor tacker tackler taco tactic tad tadpole taffeta taffy tagger tailwind take
taker tale talent talker talkie tallier talon tamale tanager tandem tang tangent tangible tankard
tanker tanner tannin tansy tantrum tapioca tapir tapper tarmac tarn taro tarot tarp tarragon tarsal
tartan tartar taster tater tattler tatty tau taunter tavern taxer tea teacake teach teacher teacup
teak teal teapot tearoom teasel teaser teaspoon teat teatime teddy teen teenager teepee telegram
tell teller telly tempest temple tempo tempter tempura ten tendency tendon tendril tenet tenor
tentacle tenth tepee terminal termite tern terrain terrapin terrier terrine terror tester tetra
texter textile thane theater theatre theatrical thee theft their theism theist theorem theory
therapy thermal these theta thicket thigh thimble thing think thinker third thirteen thirty thistle
thong thorax thorn thou thought thousand threat three thrift thriller throat throe throne throw
thrower thrush thrust thug thyme tiara tibia tic ticker tickler tidbit tie tier tiger tight tigress
tiki tilde tiler tiller timbre timeline timeout timer tine tipper tippler tirade tiramisu tissue
titan tither toad toaster toasty tobacco toddler toddy toenail toff toffee tofu toga toiler token
tom tomboy tomcat tome tomorrow ton toner tonic tonnage tonne tonsil toolbox toolkit tooter topaz
topiary topic topper topping topsail topside toque tor torpor torrent torsion torso tort torte
tortilla tortoise torus tosser totem toucan toucher toupee tourer tourism tourist toward town
towpath toxic toxin tracer tracker tract tractor trader traffic tragedy trainee trainer trait
traitor tramper trance transfer transmit trapeze trapper trauma traveler trawler tray tread treason
treatise treaty treetop trefoil trekker tremolo tremor trendy tress trestle triad triangle tribe
tribune tribute tricker tricycle trident trier trifler trike trilogy trinity trinket trio triplet
tripod tripper trivet troika trolley trombone trooper trope trophy tropic troth trotter trough
trouper trouser trout trove troy truce trucker truffle truism trustee trusty truth tsar tsunami tub
tuba tuber tucker tufter tugboat tuition tulip tulle tumbler tummy tumor tumult tuna tundra tuner
tunic turban turbine turbo turbot tureen turkey turmeric turmoil turner turnip turnout turnover
turret turtle tusker tutorial tutu tux tuxedo tweaker tweed tweeter twelfth twelve twenty twerp
twilight twiner twirler twister two tycoon tyke typhoon typist typo tyranny tyrant tyre tyro
udder ukulele ulcer ultra umber umbra umbrella unaware unbend unbind uncap uncle underdog undersea
undertow unfit unicorn unifier union unison unity universe unknown unpin unplug untie untruth unwind
unwrap unzip upbeat uphill uphold upkeep upland upper uproar upset upshot upside uptake upward
urchin urgency urine urn usage user usurper usury utensil utility utopia
vacancy vaccine vagrant valance vale valence valise valley valuable valuer vampire vandal vane
vanilla vanity vantage vapor vapour variable variant variety vase vassal vast vaulter vegan veggie
vehicle vellum velocity velour velvet vendor venom venter venue veranda verb verbal verbena verdict
verger verity verso vertex vertical verve vessel vestal vestige vestry vetch veteran viaduct vial
vibe vibrato vicar victim victor victory vie viewer vigil villa village villain vine vinegar
vineyard vintage vintner vinyl viol viola violence violet violin viper virgin virtue virus visage
visitor visor vista visual vital vitamin vixen vocal vodka vogue voile volatile vole volt voltage
volume vortex voter voucher vowel voyager vulture
wader wadi wafer waffler wagerer wagon wagtail waif wailer wain waist waiter waiver walker walkway
wallaby wallet walnut walrus waltzer wand wapiti warbler warden warder wardrobe ware warlock warlord
warning warpath warren warrior warship wart warthog wartime washer washout wasp wastage waster
wastrel watcher waterway watt waverer way wayside weakness weal wear wearer weaver website wedding
weeder week weekday weekly weep weeper weepy weevil weft weir weirdo welder welfare western wetland
whacker whaler wharf what wheeler whelk when where whim whimsy whiner whipper whippet whisker
whiskey whit whole whooper whorl wicker wicket widener widget widower width wielder wiener wiggler
wigwam wiki wild wildcat wildfire win windbag winder windfall winery winger winker winner wiper
wireless wisdom wisher wisp wisteria withdraw witter wizard woe wok womb wombat woodcut woodland
woodwind woody wooer woofer wool woolen woolly workday worker workout workshop world worrier worsted
worthy would wraith wrapper wreckage wrecker wren wretch wright wring wringer wrist writ write
writer writing
yahoo yam yard yarrow yawl yawner yea yeah year yearling yearly yep yeti yew yielder yodeler yogi
yogurt yokel yolk you your youth yucca yup yurt
zany zapper zealot zebra zed zen zenith zephyr zest zeta zigzag zinc zine zinger zinnia zit zither
zodiac zombie zoo zoology zucchini
