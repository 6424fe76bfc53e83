aah aback abetted abetting abhorred abhorring ablaze ably aboard about above abroad abutted abutting
accurate acidly acned acridly across acutely adeptly adequate admitted admitting ado adrift adultly
aegis afar afield afire aflame afloat afoot afraid afresh aft again against agedly ageless aghast
agilely aglow ago agog aground ah ahead aimless aircraft ajar akin albeit alcoved alertly alga algae
alike alive allotted allotting almost alms aloft alone along aloof aloofly aloud alphabetic already
also although always am amiable amid amino amiss amok among amoral amply an anemia anew anime
annulled annulling another anted anteing antlered anvilled anvilling anxious any anyhow anymore
anyone anywhere apace apart apiece apparent aproned aptly arcane archly ardent arid aridly arisen
arising arose around arrears arrogant artful artistic artless as ashamed ashen ashore askew asleep
astern astir astray astride at atop aural aurally austere averred averring averse avid avidly aw
awaking aware awash away awesome awful awfully awhile awkward awninged awoke ax axial axially axis
bade badly baklava balconied baldly banal banally barely barfly barium barnacled basal basally
basely bashful basined basis bastioned be beaked bearing beastly beaten beating became because
becoming bedroomed been beeswax beeswaxed befalling befell befitted befitting before began begetting
beginning begun behalf beheld beholding beige belied below beneath benign bereft besetting beyond
bidding bikinied binding birdied birdieing biscotti bison biting bitten bizarre blackly blahing
blandly blankly blatant bleakly bled bleeding blew blindly blissed blowing blown bluely bluffly
bluish bluntly bodily bogus boldly boogied boogieing borated borax boreal born borne both bought
bountied bowelled bowelling boyish brashly bravely breaking bred breeding briar brie briefly
brighting bringing briskly broadly broke broken broking brought brownly brutal buffalo buffaloed
built buoyant burled burnt burntly bursting busily buying by
caballed caballing cacti cagey cairned calcium calf calico calmly calves came cammed canalled
canalling candid candor cannot canola canyoning capable caped careful careless cargo carnal casting
catching catnapped cattle caught ceilinged certain chaliced chaos chaotic chassis cheaply cheerful
chested chic chicly chiefly child children chili chimneyed choosing chose chosen circa cirrus citied
citric civil civilly cladding cleanly clearly clematis clement clerkly cliched clinging closely
cloven clung coastal cobalt cobwebbed coiffed coiffing coir coldly collied cologned colorful
colossal columned comical coming committed compelled conch conched conching concise concurred
conferred convex coolly copious corps corralled cortex cosmic cosmos costly cotted could couped
courtly coyly crackly crassly cravatted creeping crept crises crisis crisply critical crofting
crossly crucial crudely cruelled cruelling cruelly crumbly cryptic curious curtly cusped cutely
cutting
daftly dairying dais damply dankly darkly data deafly dealing dealt dearly deathly debarred
debarring debris debugged debugging decent deeply deer deferred deferring defiant definite deftly
degreed deluxe demurred demurring densely despite deterred deterring devious devoid dialog dicey did
died digging dimly diplomaed direly dismal dispelled distal distant distinct diverse do docile doing
domino done doorman dopey dormouse doth doubly dourly drably drank drastic drawn dreamt dregs drew
drinking driven driving drunkly dryly dually dubious duetted duetting duh duly dumbed dumbing dumbly
during dutiful dwelling dwelt dying
each eagerly eared earshot earthen earthly earwigged easily east eastern easting eaten eating echoes
ecru eek eh either eldest elegant elf else elves embargo embargoed embedded embedding eminent
emitted emitting endless engined enormous enough entirely entrapped envious epoch equally equipped
equipping ere erectly ergo ermined erudite ethane ethos evasive evenly eventing ever every everyday
everyone evilly exactly excelled excelling expelled expelling extant extolled extolling
facile factly factual faintly fairly fallen falling falsely famed famous fanged far farther fatal
fatally fateful fatly faux fearful fearless feeding feely feet feral fertile fervent fervor festive
fetal fetid fez fezzed fibred fifthly fighting filet filial filo finally finding finely fireman
firmly firstly fitful fitly flatly flaxen fled fleeing fleetly fleshly flinging florid flown flu
fluidly flung focal focally foci foliaged fondly foolish for forbade forego foregoing foreign
foreman foremost forever forgave forgiving forgo forgoing forgot forlorn formatted forsaking forth
fought foully fragile fragrant frailly frankly frantic fraught freely freezing freshly friarly
frigid frizzly from fronded froze frozen frugal fruitful fully fungi furious furtive futile
gaily gainful gainly gaitered galleried gallows galore gamely ganache gangly garbage garish gaseous
gauntly gave gavelled gavelling geese geisha gelato generous genesis genial genteel gently genuine
genus getting ghastly ghee ghostly gigantic giving glacial gladly gleeful glibly glop glorious
glumly go goaled goes going golem gollying gone goo goodly gooey goop gorgeous got gotten graceful
gracious grandly granola grateful gratis gravely greatly greenly grew greyly gridded grimly grinding
grist gristly grog grossly grottoed growing grown grueling gruelling gruffly guile gusto
ha had haggard haiku haired half handsome happily hardly hardware harmful harmless harshly has
hastily hateful hath haughty having he healthy heard hearing hearted heavenly heavily heck held
helium helix helpful hence heptane here hereby herein hero heroes herself hertz hewn hey hi hid
hidden hideous highly hilling himself his historic hither hitting hmm ho hoar holding homeless
homemade homesick homework hooves horrid horsely hostly hotly hove howdy however hued hugely humanly
humbugged humid humidly hung hurting hyphening
ibis icily iconic ideally idly if immense immoral impelled impelling impish in inanely inapt inaptly
inborn incoming incurred incurring indeed inept ineptly inertial inertly inferred inferring infirm
inflowing inherent inhuman inlaid inland inlaying inmost innate inputted inputting insecure
insetting inshore insipid instead intact intense internet interred interring into intrepid iodine
irately iris ironic is it its itself ivied
jargon java jealous jointly joisted jovial joyful joyous justly
kaput karate karting keenly keeping kept kidnapped kilted kingly knelt knew knives knowing kohl koi
kudos
lactic laden laid lain lamely languid lankly largely larva larvae larval larynx lastly lately latter
laurelled lawful lawless laxly laying layman leanly leant leapt learnt led legally legible leisured
lending lengthy lent less lesser lest letting levelly lewdly liable lice lichened lied lieu life
lightly likewise lilied limbed limpid limply lineal linear lingo lira lissom lit literary lithely
liveried livid lividly lo loath loaves lobed locally loch loci locoing locus lone loosely lordly
loris losing lost loudly louvered lox loyally lozenged lucid lucidly lurid luridly lushly luster lye
lying lyingly lyrical
ma macaron made madly magi magical mainly majestic majorly making maned manged mankind mannered
mantis many marital maritime martial massive maternal matins matrix may maying mayo me meager meanly
meant meantime measles medalled medieval meekly meetly mega meh membered men mental mercury merely
merlin merrily met meta metaled metalled metalling methane mettled mice mid mildly mindful miserly
misfitted mislaying misled miso mistaking mistook modally moistly molasses molten monarch moneyed
monocled moonlit moose morally morbid moreover morose mosquito most mostly motto mown much mucous
muesli musk mutely my myself
nah naively naivete naked nakedly namely nan nano nary nasally nascent natal natured nautical naval
navally nearby nearly neatly nebulae nee neither nemesis nervous nether neural never newly next
nicely nickelled nightly nil nilling nilly nimbused nitric nitro nitrogen no nobly nodal nodally
noisily nomadic nope nor northing nosey novelly now nowhere nowise noxious nth nuanced nuclear
nucleus nudely numbly numerous nutmegged
oaked oaken oarsman oases oasis oaten obedient obese obvious occurred occurring oceanic ocher oddly
odious odored odoured of offhand offhanded offline oft oh olden ominous omitted omitting on once
onerous oneself online only onrushing onshore onside onto oodles oops openly optical optimal opulent
or orally ornate orzo osmosis ought outcrying outdid outdo outdoing outdone outfitted outlaying
outputted outran outsized outwitted ova ovally overate overdo overdoing overdue overly overran
overseas overt overtly ow ox oxen oxygen ozone
pa pacific paid painful painless pajamas palely pallid pally pampas paned papal papally papilla
papyrus parental partaking partly paternal patois patrolled peaceful pelvis penal penally pence
penne pensive peppery per perhaps permitted pertly petaled petalled phlox pi pigtailed pillared
pimpled pinecone pinkly pious piously pistoled pistolled piteous pitiful pivotal placid plaice
plaided plainly planar platinum playful pleasant plenty pliable pliant pliers plumaged plumply
plushly pogo poi poignant polenta pomelo pompous poorly porcine porous postman potato potatoes pow
powerful prefabbed preferred pregnant prepaying previous pricey prickly primal primly priorly
pristine profuse prone pronely propelled prosaic prosed proudly proven prudent pungent pupa pupae
purely pus putrid
quantum quasi queenly quickly quietly quipped quipping quite quitted quitting quiz quizzed quizzing
rabid rabidly rabies racial radiant radii radium radius radon raffia raftered ragtime ragweed ramen
rampant ramrodded rancid rancor rang rankly rapidly rapt raptly rarely rashly rather ravined rawly
rayon readded readding readily reading really realty rebar rebelled rebelling reborn rebuilt
rebutted rebutting recapped recapping recasting recently reckless recurred recurring redheaded redly
redness redo redoing redone redrawing referred referring refitted refitting regal regalia regally
regretted regrowing rehabbed rehabbing reindeer relaid relevant reliable reliant relit remade
remaking rematched remedial remiss remitted remitting remorse renal rending rennet renown renowned
repaid repaying repelled repelling reran rereading rerunning reselling resending resetting resold
resolute resonant restful restive restless retaking retelling retinal retold reverent rewinding
rewriting rewrote rheum ribald ribboned richly ridden ridding riding rightly rigid rigidly rinded
riotous ripely risen rising riven rode roseate rosemary rosetted rote rotund roughly roundly roux
royally rubble rudely rueful ruffly rugby rumply running rural rurally
sabred sacred sadly safely sagely said sainted saintly salaried salesman saliva saltly saltwater
sandalled sanely sanitary sank sashed sat satay sateen sauteing sawdust sawn saying scampi scantly
scarlet scenic scrawny seafood seaman seasonal secular seeking seen seismic seldom self selfed
selfing selfish selling selves seminal sending senile senna sensible sensory sensual sent sentient
sequined sequinned serge series seriffed serious serrate serrated servile several sewage sewn shaken
shaking shale shall shallowed shanked shapely sharply shaven shawled sheaf shedding sheep sheerly
shelf shod shoeing shone shook shooting shorn shortly shotted should shown shrank shrinking shrunk
shutting shyly sickling sienna sightly silica silken silvery similar simply since sincere sinful
singly sinister sinking sinuous sis sitting sixthly sketchy skilled skiting slackly slain slang
slanging sleekly sleeping slender slept slickly slid sliding slimly slinging slinking slippered
slippery slippy slowly sludge slung slunk slyly smartly smithing smiting smitten smote smugly
snidely snouted snowman snuck snuffly snugly so soberly soccer sodden sodium softly software solar
sold solely solidly somber sombre some someday somehow soot sordid sorely sortied sortieing sought
soulful soundly sourly south sown soy soya spacious sparely sparkly spartan spatial speaking species
spectra spectrum sped spelt spending spent spidering spilt spinning spired splashy splendid splined
splitting spoilt spoked spoken sprang spreading springing sprung spryly spun squadded squadding
squalid squatly squatted squatting squeaky squibbed squibbing squidded squidding stably stagnant
staidly stalely stamina standby standing stank stanzaed stardust starkly starlight starlit stasis
stately statued steadily stealing stealth steepled steeply stellar sterile sterling sternly sticking
stiffly stimulus stinging stinking stolen stomach stomached stood storied stoutly strange strata
stratum stratus strewn stria strident striding strife striking stringy strode strove struck strung
stubbled stubborn stucco stuccoed stuccoing stuck studly stung stunk stylish suavely submitted
subtly such sucrose sudden suds suede suet suitable sung sunk sunken sunless sunlight sunlit
sunshine suntanned sunup supine supreme surely surnamed surreal sushi suspense swam swarded swearing
sweeping sweetly swept swiftly swimming swinging swollen swore sworn swum swung sylvan syrupy
tableau tacit tacitly tact tactful tactile taken taking talc talented tallish tallow taloned tamely
tartlet tartly tasteful taught taupe tautly teaching tearful teated tech tedious tedium teenage
teenaged teeth telling tenable tench tenfold tennis tensely tentacled tenthly tenuous tepid tepidly
termly terrible terrific tersely than thankful that the them then thence there thereby therein
thermos thesis they thicketed thickly thief thine thinking thinly thirdly thirsty this thither
thonged thorned thorough those though threw thrice thrifty throated throned through throwing thrown
thrusting thus thusly thy tidal tidally tidings tied tiered tightly til timeless timidly timpani
tinder tinfoil tingly tiresome titanic to today togaed together told tolerant tomato tomatoes tonal
tonally tonight too took tooth toothed topmost topsoil tore torn tornado torpid torrid totally
toughly tragic tranquil treacle treading trews tribal tributed trice trimly tripe triply tritely
trivia trivial trod trodden tropical trousered truly truthful tubular tuneful turbaned turbid turgid
turreted twain tween twice tying typical tyred
ugh ulna ultimate um unable unarm unarmed unarming unbending unbinding unborn unbound unbounded
uncanny uncapped uncapping unclad unclean uncleaned unclear uncleared uncommon uncouth uncut undead
under undergo undid undo undoing undone undue unduly unease uneaten unequal unequaled uneven unfed
unfitted unfitting unhappy unheard unhurt unitary unjust unkempt unless unlike unlikely unlit
unlucky unmade unmet unmoved unpaid unpinned unpinning unplugged unread unreal unrest unresting
unsaid unseen unsent unset unsold unsound unstable unsteady unsung unsure untamed untied until
untiled unto untold untried unused unusual unwed unwedded unwell unwinding unwound unwounded
unwrapped unzipped unzipping up upfront upheld upholding upon upriver upsetting upstairs upstream
uptight uptown upwind uranium urea urgent us usable useful useless usual usually utmost utterly
vacant vaguely vainly valiant valid validly valor valour vapid vapidly various vastly veal veg
vegged vegging velveted velvety venal venally venison verbose verdant verily vermin vernal versus
vertigo vespers veto vetoed vetoing via viable vibrant vicious vied vigor vilely vim vinegared
violent viral virally virile virtual viscous visible visored vitally vividly vocally volcano votive
vying
waisted wanly warfare warily warmly warmth was wasabi waxen wayward we weakly wealth wealthy wearing
weeping weighty weirdly went wept were west wetly whatever wheat whelked whence whenever whereas
whereby wherever whether whew whey which whilst whirly whiskered whist whitely whiz whizzed whizzing
who whoa whoever wholly whom whorled whose why widely wife wifely wilding wildlife wildly willful
willowy winning winsome wisely wishful wisped wistful with withed within withing without witless
wives wiz woad woeful woke woken wolves woman womanly women won wont wonted wonting wore workman
worldly worn worse wort worth wove woven wrath wretched wringing written wrongly wrote wrung wry
wryly
yang yarded yay ye yeoman yet yin yippee yo yoga yolked yon yonder yore yourself youthful yuan yuck
yule yum
zag zeal zealous zenned zeroes zig zigzagged zinced zonal zonally
