abandon abase abash abate abduct abide abolish abort abound absent absolve absorb abstain abstract
abuse accent accept access acclaim accord accost account accrue accuse ace ache achieve acquire act
action activate adapt add addict addle address adhere adjourn adjust admire adopt adore adorn
advance adverse advert advise advocate adze aerate affect affirm affix afford age agent agitate
agree aid aide ail aim air airmail aisle alarm alert alias alibi alien alight align allay allege
allow alloy allude allure ally alter amass amaze amble ambush amen amend amount amp amplify amuse
analyze anchor and anger angle anguish animate ankle anneal annex announce annoy anoint answer
anthem antidote antique ape appall apparel appeal appear appease append applaud apply appoint
apprise approach approve arc arcade arch archive argue arm armor armour arouse arrange array arrest
arrive arrow article ascend ascribe ash ask aspect asphalt aspire assail assault assay assemble
assent assert assess assign assist assort assume assure astonish astound atone attach attack attain
attempt attend attest attire attract attune auction audit augur author avail avenge average avert
avoid avow await awaken award awe axe
baa babble baby back backpack badge badger baffle bag bail bait bake balance bald bale balk ball
ballast balloon ballot balsam ban band bandage bandy bang banish bank banner banquet banter bar barb
barber bard bare barf bargain barge bark barn barrack barrage barrel barter base bash bask baste bat
batch bath bathe batten batter battle bawl bay beach beacon bead beagle beam bean beard beaver beck
beckon bed beef beeline beep beetle beg beggar beguile behave behead belch believe bell belle bellow
belly belong belt bemoan bemuse bench bend benefit berate bereave berry berth beseech besiege best
bestow bet betide betray better bevel beware bias bib bicker bicycle bide big bight bigot bike bilge
bilk bill billet billow bin binge biopsy birch bird birth bisect bishop bitter blab black blade
blame blanch blank blanket blare blast blaze bleach bleat bleep blemish blend bless blight blind
blink blip blister blitz bloat blob block blog blood bloody bloom blossom blot blotch blouse blubber
blue bluff blunder blunt blur blurb blurt blush bluster board boast boat bob bobble bode body bog
boggle boil bolster bolt bomb bond bone bong bonk bonnet boo book boom boost boot booze bop border
bore borrow bosom boss botch bother bottle bottom boulder bounce bound bow bower bowl box boycott
brace bracket brad brag braid brain braise brake bramble bran branch brand brandy brass brave bravo
brawl bray braze brazen breach bread breakfast bream breast breath breathe breech breeze brew bribe
brick bridge bridle brief brigade brim brine brisk bristle brittle broach broaden broil broker
bronze brood brook broom brother brown browse bruise brunch brunt brush brute bubble buck bucket
buckle bud buddy budge budget buff buffer buffet bug bugle bulb bulge bulk bull bullet bully bum
bumble bump bumper bunch bundle bung bungle bunk bunker bunt buoy bur burble burden burn burp burr
burrow bury bush bushel busk bust bustle busy but butcher butler butt butte butter button buzz
bypass
cab cabbage cabin cable cache cachet cackle caddy cadence cadge cage cajole cake calendar call
callus calm camber cameo camp campaign can cancel candle candy cane cannon canoe canopy cant canter
canton canvas cap caper capsize capsule captain caption capture card care careen career caress carol
carp carpet carry cart carton cartoon carve cascade case cash cashier cask casket castle cat catalog
cater caucus caulk cause caution cave cavern cavil cavort caw cease cede cell cellar cement censor
censure census center centre certify chafe chaff chagrin chain chair chalk chamber champ champion
chance change channel chant chap chapter char charcoal charge chariot charm chart charter chase
chasten chat chatter cheat check cheek cheep cheer cheese chef cherish chew chicken chide chill
chime chin chip chirp chisel chock choir choke chomp chop chord chore chortle chorus chow chrome
chuck chuckle chug chum chump chunk church churn chute cinch cinder cipher circle circuit cite clack
claim clam clamor clamp clang clank clap claret clarify clarion clash clasp class classify clatter
claw clay clean cleanse clear cleat cleave cleft clench clerk click climax climb clinch clink clip
clique cloak clock clod clog clomp clone clop close closet closure clot cloth clothe cloud clout
clown cloy club cluck clue clump clunk cluster clutch clutter coach coal coast coat coax cob cobble
cockle cocoon cod coddle code coerce coffer coffin cog cohere coil coin coincide coke collage
collapse collar collate collect collide color colour comb combat combine comfort command commend
comment commerce commune commute compact company compare compass compete compile complain complete
complex comply compose compost compound comprise compute con conceal concede conceit concern concert
conclude concoct concrete condemn condense condone conduct cone confess confide confine confirm
conflict conform confront confuse conga congeal conjure conk connect conquer consent conserve
consider consign consist console consort consult consume contact contain contend content contest
context continue contort contour contract contrast convene converse convert convey convict convince
convoy coo cook cool coop cooper cop cope copper copse copy cord cordon core cork corn corner
coronet correct corrode corrupt corset cost costume cottage cotton couch cough counsel count counter
couple courier course court courtesy cove cover covet cow cower cowl cox coy crab crack crackle
cradle craft cram cramp crane crank cranny crash crate crater crave craven crawl crayfish crayon
craze creak cream crease create credit creel crepe crest crew crib crick cricket crime crimp crimson
cringe crinkle crisp croak crochet crock crook croon crop croquet cross crouch croup crow crowd
crown crud cruise crumb crumble crumple crunch crusade crush crust crutch cry cub cube cuckoo cuddle
cudgel cue cuff cull culture cup cupola curate curb curd curdle cure curl curry curse cursor curtail
curtain curtsy curve cushion cuss cycle
dab dabble dagger dally dam damage damask damn damp dampen dance dander dang danger dangle dapple
dare dark darken darn dart dash date daub daunt dawdle dawn daydream daylight daze dazzle deacon
deaden deadline deafen dean debase debate debit debunk debut decant decay deceive decide decision
deck declare decline decode decorate decoy decrease decree decry dedicate deduce deduct deed deem
deepen deface defame default defeat defect defence defend defense defile define deflate deflect
deform defraud defray defrost defuse defy degrade deign delay delegate delete delight deliver delude
deluge delve demand demean demise demo demote den denote dent denude deny depart depend depict
deplete deplore deploy deport depose deposit deprave depress deprive derail derange deride derive
derrick descant descend descent describe desert deserve design desire desist desolate despair
despise destine destroy detach detail detain detect detest detonate detour detox detract deuce
develop deviate devil devise devote devour dew diadem dial diamond diaper dice dictate diesel diet
differ diffuse digest digress dilate dilute dim dimple din dine ding dinner dint dip direct dirge
dirty disable disagree disarm discard discern disclose disco discord discount discover discuss
disdain disease disguise disgust dish dislike dismay dismiss disobey disorder disown dispense
disperse display dispose dispute disrupt dissect dissent dissolve distance distill distort distract
distress disturb disuse ditch dither ditto dive diverge divert divest divide divine divorce divulge
dizzy dock docket doctor document dodge doff dog dole doll dollop dolly dome dominate don donate
doodle doom door dope dose dot dote double doubt douse dowel down dowse doze draft drag drain drape
drat drawl dray dread dream dredge drench dress dribble drift drill drip drivel drizzle drone drool
droop drop drove drown drowse drub drudge drug drum dry dub duck duct dude duel duff dull dummy dump
dung dungeon dunk dupe duplex dusk dust dwarf dwindle dye
eagle earmark earn earth ease ebb echo eclipse eddy edge edify edit educate efface effect egg egress
eject eke elapse elate elbow elect elevate elicit elide elongate elope elude email embalm embark
embody emboss embrace emcee emerge emigrate emote emphasis employ empower empty emulate enable enact
enamel encamp encase enchant encircle enclose encode encore encrust end endanger endear endorse
endow endure enfold enforce engage engineer engrave engross engulf enhance enjoin enjoy enlarge
enlist enliven enquire enrage enrich enroll enslave ensnare ensue ensure entail entangle enter
enthuse entice entitle entomb entrance entreat entrust entwine envelop envelope envy epoxy equal
equate erase erect erode err erupt escalate escape eschew escort espy essay esteem estimate etch
evade evaluate even evict evidence evince evoke evolve exact exalt examine example exceed except
excerpt excess exchange excise excite exclaim exclude excuse execute exempt exercise exert exhale
exhaust exhibit exhort exile exist exit expand expanse expect expense expert expire explain explode
exploit explore export expose express extend extinct extort extract exude exult eye eyeball eyelet
fab fable face facet factor fade faff fail faint fair faith fake fallow falter fan fancy fantasy
fare farewell farm fashion fast fasten fat fate father fathom fatigue fatten fault favor favour fawn
fax faze fear feast feather feature fee feign feint fell felt fence fend ferment ferret ferry fester
festoon fetch fete fetter feud fever fib fiddle fidget field fife fig figure filch file fill fillet
film filter filthy fin finance fine finesse finger finish fink fire firm fish fissure fist fit fix
fizz fizzle flag flail flake flame flank flannel flap flare flash flat flatten flatter flaunt flavor
flavour flaw flay fleck fledge fleece fleet flesh flex flick flicker flight flinch flint flip flirt
flit float flock flog flood floor flop floss flounce flour flourish flout flow flower flub fluff
fluke flume flunk flurry flush fluster flute flutter flux fly foal foam fob focus fodder fog foil
foist fold folio follow foment fondle fool foot football fop forage foray force ford forearm
forecast forest forfeit forge fork form fortify fortress fortune forward foster foul found founder
fountain fowl fox fraction fragment frame frank fray freak freckle free freight frenzy frequent
fresco freshen fret friend frieze fright frighten frill fringe frisk fritter frizz frock frog front
frost froth frown fruit fry fudge fuel fugue fulfill full fumble fume function fund funk funnel fur
furl furnish furrow further fuse fuss fuzz
gab gable gad gaff gaffe gag gaggle gain gal gall gallant gallop gamble gambol game gander gang gap
gape garage garb garden gargle garland garment garner garnish garter gas gash gasp gate gather gauge
gauze gawk gaze gazette gear gee geek gel geld gem gender generate gentle gesture geyser ghost gibe
giddy gift gig giggle gild gill gin ginger gird girdle girt girth glad glam glamour glance glare
glass glaze gleam glean glide glimmer glimpse glint glisten glitch glitter glitz gloat globe gloom
glorify glory gloss glove glow glue glut gnarl gnash gnaw goad gob gobble goggle golf gong goof
goose gore gorge gossip gouge govern gown grab grace grade graduate graft grain grant graph grapple
grasp grass grate gratify grave gravel gray graze grease green greet grey griddle grief grieve grill
grille grimace grime grin grip gripe grit groan groin grommet groom groove grope gross grouch ground
group grouse grout grovel growl grub grudge gruff grumble grunt guard guess guest guffaw guide gull
gully gulp gum gun gurgle gush gusset gust gut gutter guy guzzle gyrate
habit hack haggle hail hale hallow halo halt halter halve ham hammer hamper hand handle hang hangar
hanker happen harass harbor harbour harden hare hark harm harness harp harpoon harrow harry harvest
hash hasp hassle haste hasten hat hatch hatchet hate haul haunch haunt haw hawk hay hazard haze head
headline heal heap hearten heat heave heckle hector hedge heed heel heft heist hello helm helmet
help hem henna herald herd hesitate hew hex hiccup hide hijack hike hilt hinder hinge hint hip hire
hiss hitch hive hoard hoax hob hobble hock hoe hog hoist hole holiday holler hollow holster home
homer hone honey honk honor honour hood hoof hook hoop hoot hop hope horde horn horrify horse hose
host hostel hostess hot hound house hover howl huddle huff hug hula hulk hull hum humble humor
humour hump hunch hunger hunker hunt hurdle hurl hurrah hurry hurtle husband hush husk hustle hut
hutch hydrate hymn hype
ice identify idle ignite ignore image imagine imbibe imbue imitate immerse imp impact impair impale
impart impeach impede impend implant implode implore imply import impose impound impress imprint
improve impulse incense inch incise incite incline include increase indent index indicate indict
induce induct indulge infect infest inflame inflate inflict inform infuse ingest ingrain inhabit
inhale inherit inhibit initial initiate inject injure ink inquire inscribe insert insist inspect
inspire install instance instate instill instruct insulate insult insure intend interact interest
intern intimate intone intrude intuit inure invade invalid inveigh invent invert invest invite
invoice invoke involve ire irk iron irritate isolate issue itch itemize iterate
jab jabber jack jacket jade jag jail jam jamb jangle jape jar jaunt jaw jazz jeer jell jelly jerk
jest jet jewel jib jibe jig jiggle jigsaw jilt jingle jinx jive job jockey jog join joint joke jolly
jolt josh jostle jot journal journey joust joy judge jug juggle juice jumble jump junk junket jury
justify jut
kayak keel keen keg kelp ken kennel key keyboard keynote kick kid kill kiln kindle king kink kip
kipper kiss kit kite kitten knead knee kneel knell knife knight knit knock knoll knot knuckle kosher
label labor labour lace lack lackey lacquer lactate lad ladder lade ladle lag lair lam lamb lame
lament lamp lance land landmark lap lapse lard lariat lark lash lasso last latch lateral lath lathe
lather lattice laud laugh launch launder lave lavender lavish lawyer layer laze lazy leach lead leaf
leaflet league leak lean leap learn lease leash leather leave leaven lecture leech leer leg legate
lens lesion lessen lesson letter level lever levy liaise libel license lick lid lift light like
liken lilt limber limbo lime limit limn limp line linger link lint lip liquor lisp list listen
litter live liven liver load loaf loan loathe lob lobby lobster locate lock lodge loft log loiter
loll long look loom loop loose loosen loot lop lope lord lounge louse love low lube luck luff lug
lull lullaby lumber lump lunch lung lunge lurch lure lurk lust lustre lute
mace machine mad madden magazine magnify mail maim maintain major malign malt mambo man manage
mandate mangle mantle manure map mar marble march margin marinade marinate mark market marl maroon
marry marshal mart martyr marvel mascara mash mask mason mass massage mast master mat match mate
matte matter mature maul maw max maze meander measure meddle mediate meditate meld mellow melt
menace mend mention mentor meow merge merit mesh mess message mete meter mew middle migrate mike
mildew milk mill mime mince mind mine mingle minister minor mint minute mirage mire mirror miscue
miss mist misuse miter mix moan moat mob mock mod model moderate modify moisten mold molt monitor
monkey montage moo mooch moon moonlight moor moot mop mope morph mortar mortise mosh moss mother
motion motivate motive motor mottle mould moult mound mount mourn mouse mousse mouth move mow muck
muddle muddy muff muffle mug mulch mule mull multiply mum mumble munch murder murmur muscle muse
mush mushroom muss muster mutate mute mutiny mutter muzzle mystify
nab nag nail name nanny nap narrate narrow navigate near neaten neck necklace need needle negate
negative neglect neigh neighbor nerve nest nestle net nettle network neuter nib nibble niche nick
nip nitrate nix nod noise nominate noodle noose norm nose nosh notate notch note notice notify
nourish nudge nuke numb number nurse nurture nut nuzzle
oar obey object oblige oblique obscure observe obsess obsolete obtain occasion occult occupy off
offend offer officer offshore ogle oil oink okay omen ooh ooze opaque open operate opiate opine
oppose oppress opt option orate orb orbit ordain order organize orient ornament orphan oust out
outlast outlaw outline outlive outrage overflow overheat overload overlook overturn owe own oyster
pace pacify pack package packet pad paddle paddock padlock page pain paint pair pal pale pall palm
palsy pamper pan pancake pander panel pant paper par parade parallel parcel parch pardon pare parent
park parley parody parole parrot parry parse part partner party pass passage past paste pastor
pasture pat patch patent patter pattern paunch pauper pause pave pavilion paw pawn pay peach peak
peal pearl pebble peck pedal peddle pee peek peel peep peer peg pellet pelt pen penance pencil
pension people pep pepper perceive perch perfect perform perfume peril perish perk perm perplex
persist persuade pertain perturb peruse pervade pester pestle pet peter petition petrify phase phone
phony photo phrase pick picket pickle picture piddle pie piece pig pigment pike pile pilfer pilgrim
pill pillage pillow pilot pin pincer pinch pine ping pinion pink pinnacle pioneer pip pipe pique
pirate pit pitch pith pity pivot placard placate place plague plain plait plan plane plank plant
plaster plat plate plateau platform platoon play plead please pleasure pleat pledge plight plod
plonk plop plot plough plow pluck plug plumb plume plummet plump plunder plunge plunk ply poach pock
pocket pod point poise poison poke pole police polish polka poll pollute pomade pommel pond ponder
pong pontoon pony poo pooch pooh pool poop pop populate pore porpoise port portend porter portion
portray pose posit position possess post postpone posture pot potter pouch pounce pound pour pout
powder power practice praise prance prate prattle prawn pray preach preamble precede precis precise
predate predict preempt preen preface prefix preheat prelude premier premise premix prep prepare
presage present preserve preside press pressure presume pretend pretext pretty prevail prevent
preview prey price prick prickle pride priest prime primp print prise prison prize probe proceed
process proclaim procure prod produce profane profess profile profit progress prohibit project
prolong promise promote prompt prong proof prop propose prorate prospect prosper protect protest
protrude prove provide provoke prowl proxy prune pry psyche pub publish pucker puddle puff pug puke
pull pulp pulsate pulse pumice pummel pump pun punch punish punt pup purchase puree purge purify
purl purple purpose purr purse pursue push put putt putter putty puzzle pyramid
quack quaff quail quake qualify quarrel quarry quarter quash quaver queen quell quench query quest
question queue quibble quicken quiet quill quilt quirk quiver quote
rabbit race rack racket radiate radio raffle raft rag rage raid rail railroad rain raise rake rally
ram ramble ramp rampage ranch range rank rankle ransack ransom rant rap rare rasp rat ratchet rate
ratify ration rattle ravage rave ravel raven ravish ray raze razz reach react ready realign realize
ream reap rear rearm reason reassure rebate rebound rebuff rebuke recall recant recede receipt
receive recess recite reckon reclaim recline recoil record recount recoup recover recreate recruit
rectify recycle redden redeem redial redirect redress reduce reed reef reek reel ref referee refill
refine reflect reform refract refrain refresh refuel refund refuse refute regain regale regard
regiment register regress regroup regulate rehash rehearse reheat rehire reign rein reject rejoice
rejoin relapse relate relax relay relearn release relegate relent relieve reline relish relive
reload relocate rely remain remark remarry remedy remember remind remix remodel remove rename render
renegade renege renew renovate rent reopen reorder repaint repair repeal repeat repent replace
replant replay replete reply report repose repress reprint reprise repulse request require reroute
rescind rescue reseal research resemble resent reserve reshape reside resign resin resist resolve
resonate resort resound resource respect respire respond rest restart restate restock restore
restrain restrict result resume retail retain retch retest retire retool retort retouch retrace
retract retrain retread retreat retrieve retry retune return retype reunite reuse rev revamp reveal
revel revenge revere reverse revert review revile revise revive revoke revolt revolve reward rewire
reword rework rhyme rib rice rick riddle ridge ridicule riff rifle rift rig right rile rim rime ring
rinse riot rip ripen riposte ripple risk rival rivet roach roam roar roast rob robe rock rocket roil
roll romance romp roof rook room roost root rope rosin roster rot rotate rouge rough round rouse
rout route rove row rub rubbish ruck rue ruff ruffle ruin rule rumba rumble rummage rumor rumour
rumple rupture rush rust rustle rut
sack sadden saddle safari sag sail salaam sally salt salute salvage salve samba sample sand sandbox
sandwich sap sass sate satiate satisfy saturate sauce sauna saunter savage save savor savour savvy
saw scab scald scale scallop scalp scam scamper scan scant scar scare scarf scarp scat scatter scent
schedule scheme school scissor scoff scold scoop scoot scope scorch score scorn scotch scour scourge
scout scowl scram scramble scrap scrape scratch scrawl scream screech screen screw scribble scribe
scrimp script scroll scrub scrum scrunch scruple scuba scud scuff scuffle scull sculpt scum scurry
scuttle scythe seal seam sear search season seat secede second secret secrete section sector secure
sedate seduce see seed seem seep seesaw seethe segment segue seine seize select sense sentence
separate sequence serenade serve service set sett settle sever sew sex shack shackle shade shadow
shaft sham shamble shame shampoo shape share shark sharp shatter shave shear sheath sheathe sheer
sheet shell shelter shelve shepherd shield shift shill shim shimmer shimmy shin shine shingle ship
shirk shirt shiver shoal shock shoo shop shore short shorten shoulder shout shove shovel show shower
shred shriek shrill shrimp shrivel shroud shrug shuck shudder shuffle shun shunt shush shutter
shuttle shy sic sick sicken side sidle sieve sift sigh sight sign signal silence silt silver simmer
simper simplify simulate sin sing singe single sip siphon sire site situate size sizzle skate sketch
skew skewer ski skid skim skimp skin skip skipper skirt skitter skulk skunk sky skylark slab slack
slacken slag slake slalom slam slander slant slap slash slat slate slather slave slaver slay sled
sledge sleek sleet sleeve sleigh sleuth slew slice slick slight slim slip slit slither sliver slob
slobber slog slop slope slosh slot slouch slough slow slug sluice slum slumber slump slur slurp
slush smack smart smarten smash smear smell smelt smile smirk smock smoke smolder smooch smooth
smother smudge smuggle smut snack snag snail snake snap snare snarl snatch sneak sneer sneeze
snicker sniff sniffle snip snipe snitch snivel snog snooker snoop snooze snore snorkel snort snow
snowball snub snuff snug snuggle soak soap soar sob sober sock socket sod soften soil solace solder
soldier sole solicit solo solve sooth soothe sop sorrow sort sound soup sour source souse sow space
spade spam span spangle spank spar spare spark sparkle spat spatter spawn spay spear specify speck
speckle speed spell spew spice spiel spike spill spindle spiral spirit spit spite splash splat
splatter splay splice splint splinter splotch splurge spoil sponge sponsor spoof spook spool spoon
spoor spore sport spot spout sprain sprawl spray spree sprig sprinkle sprint spritz sprout spruce
spud spume spur spurn spurt sputter spy squabble squall square squash squawk squeak squeal squeeze
squelch squint squire squirm squirrel squirt squish stab stable stack staff stage stagger stain
stake stale stalk stall stammer stamp stampede stanch staple star starch stare start startle starve
stash state station staunch stave stay steady steam steel steep steer stem stencil step steppe stew
steward stiff stiffen stifle still stilt stint stipple stir stitch stock stoke stomp stone stoop
stop stopper store storm stow straddle strafe strain strand strangle strap straw stray streak stream
stress stretch strew string strip stripe strive stroke stroll strop struggle strum strut stub stud
study stuff stumble stump stun stunt stutter style sub subdue subject sublime subside subsist
subtract subvert succeed succumb suck sucker suckle suction sue suffer suffice suffix sugar suggest
suit suite sulfur sulk sully sum summer summon sun sunburn sunder sup supply support suppose
suppress surf surface surfeit surge surmise surpass surprise surround survey survive suspect suspend
sustain suture swab swaddle swag swagger swallow swamp swan swank swap swarm swash swat swath swathe
sway sweat sweeten swell swelter swerve swig swill swindle swipe swirl swish switch swivel swoon
swoop sync syringe
tab table taboo tack tackle tag tail tailor taint talk tally tame tamp tamper tan tangle tango tank
tap tape taper tapestry tar tare target tariff tarnish tarry tart task tassel taste tat tatter
tattle tattoo taunt tax taxi team tear tease tee teem teeter teethe telescope telex temp temper
template tempt tenant tend tender tenon tense tension tent tenure term terrace terrify test testify
tether text texture thank thatch thaw theme thicken thieve thin thirst thrall thrash thread threaten
thresh thrill thrive throb throng thrum thud thumb thump thunder thwack thwart tick ticket tickle
tide tidy tiff tighten tile till tilt timber time tin ting tinge tingle tinker tinkle tinsel tint
tip tipple tiptoe tire tithe title titter toady toast toddle toe tog toggle toil toilet tolerate
toll tomb tone tong tongue tool toot top topple torch torment torpedo torque torture toss tot total
tote totter touch tough tour tousle tout tow towel tower toy trace track trade trail trailer train
traipse tram tramp trample transit trap trash travail travel traverse trawl treadle treasure treat
treble tree trek trellis tremble trench trend trespass triage trial trick trickle trifle trig
trigger trill trim trip triple triumph troll troop trot trouble trounce troupe trowel truant truck
trudge true trump trumpet trundle trunk truss trust try tryst tube tuck tuft tug tumble tune tunnel
turf turn tusk tussle tut tutor twang tweak tweet twiddle twig twill twin twine twinge twinkle twirl
twist twit twitch twitter type
umpire unbolt uncoil uncork uncover uncurl undress unearth unfold unfurl unhook uniform unify unit
unite unlace unlatch unlearn unleash unload unlock unmask unnerve unpack unravel unroll unscrew
unseal unseat unsettle untidy unveil update upend upgrade uplift upload upright uproot upscale
upstage upstart upsurge upturn urge use usher usurp utilize utter
vacate vacation vacuum valet value valve vamp van vanish varnish vary vat vault vaunt vector veer
vegetate veil vein vend veneer vent venture verge verify verse version vest vet vex vibrate vice
video view vilify violate visa vise vision visit voice void volley vomit vote vouch vow voyage
wad waddle wade waffle waft wag wage wager waggle wail wait waive wake waken wale walk wall wallop
wallow waltz wander wane want wanton war warble ward warm warn warp warrant wash waste watch water
wattle wave waver wax weaken wean weapon weary weasel weather weave web wed wedge wee weed weekend
weigh weight welcome weld well welt welter wend wet whack whale wham wheedle wheel wheeze whelp whet
whiff while whimper whine whinny whip whir whirl whisk whisper whistle white whiten whittle whoop
whoosh wick widen widow wield wig wiggle wile will willow wilt wimp wimple wince winch wind windmill
window wine wing wink winnow winter wipe wire wise wish wit witch wither witness wobble wolf wonder
woo wood woof word work worm worry worsen worship worst wound wow wrack wrangle wrap wreak wreath
wreck wrench wrest wrestle wriggle wrinkle writhe wrong
yacht yak yank yap yarn yaw yawn yearn yeast yell yellow yelp yen yes yield yip yodel yoke yowl
zap zero zing zip zipper zone zoom
