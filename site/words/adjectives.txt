able abrupt absurd achy acrid acute adept adroit agile air airy alert ample angry antsy apt arch
artsy arty ashy astute august awry
baby bad baggy bald balmy bandy bare barren base batty beady beefy big bitter bitty black bland
blank bleak bleary blind blithe blond blonde bloody blue bluff blunt boggy bold bonny bony bossy
bouncy boxy brag brash brassy brave brawny breezy brief bright briny brisk broad brown bubbly buggy
bulky bully bum bumpy burly bushy busy
callow calm canny catty chalky chary chaste chatty cheap cheeky cheery cheesy chewy chief chill
chilli chilly choice choppy chubby chummy chunky clammy classy clean clear clever close cloudy
clumsy coarse cold comely comfy common cool corny cosy coy cozy crabby crafty craggy crank cranky
crass crazy creaky creamy creepy crisp crispy cross crude cruel crumby crummy crusty cuddly curly
curt curvy cushy cute
dab daft dainty damp dandy dank dapper dark dead deadly deaf dear deep deft demur demure dense
devout dewy dim dingy dinky dire direct dirty dive divine dizzy dodgy doe dotty doughy dour dowdy
downy dozy drab dreamy dreary dressy droll droopy drowsy drunk dry dull dumb dumpy dusky dusty
eager early earn earthy easy edgy eerie empty even evil exact
fain faint fair false fancy fast fat fatty faulty feeble feisty fell few fey fickle fierce fiery
filmy filthy fine firm fishy fit fizzy flabby flaky flash flashy flat fleecy fleet fleshy flimsy
flinty flip floppy floury fluffy flush fly foamy foggy fond foul foxy frail frank free fresh frilly
frisky frizzy frosty frothy fruity full fun funky funny furry fussy fusty fuzzy
game gash gassy gaudy gaunt gawky gay gentle giddy glad glassy glib gloomy glossy glum godly gold
golden goofy gory grainy grand grassy grave gray greasy great greedy green grey grim grimy grisly
gritty groggy groovy gross grubby gruff grumpy guilty gummy gusty gutsy
hairy hale handy happy hard hardy harsh hasty hazy heady hearty heavy hefty high hilly hip hippy
hoarse hoary hollow holy homely hone honest hot huffy huge human humane humble hungry husky
icky icy idle iffy impure inane inky insane irate itchy
jaunty jazzy jerky jolly juicy jumpy just
keen kind kindly knotty
lacy lame lank lanky large late lavish lax lazy leafy leaky lean leery left leggy lewd light like
likely limp lithe little live lively loamy lofty lonely long loopy loose loud lousy lovely low lowly
loyal lucky lumpy lush lusty
mad mangy manly marshy mature mealy mean measly meaty meek mellow mere merry messy mighty mild milky
minty minute misty modern modest moist moldy moody mossy mousy mucky muddy muggy murk murky mushy
musky musty mute
naive nappy narrow nasty natty near neat needy nerdy nervy new nice nifty nigh nimble nippy noble
noisy nosy nude numb nutty
obtuse odd often oily old oozy opaque open ornery
pale paltry pasty peachy pearly peppy perky pert pesky petty phony picky piggy pink pithy plain
plucky plum plump plush pointy poky polite poor portly posh posy potty precis pretty prim prissy
privy prompt proper proud pry pudgy puffy pulpy punk puny pure purple pushy
quaint queasy quick quiet quirky
racy ragged rainy rangy rank rapid rare rash raspy ratty raw ready real recent red reedy remote rich
rife right ripe risky ritzy robust rocky roomy rosy rotten rough round rowdy ruby ruddy rude rugged
rum rummy runny rusty
sad safe sage sallow salt salty sandy sane sappy sassy saucy savage savory savvy scaly scant scanty
scarce scary scurvy seamy secure sedate seedy seemly sere serene sever severe sexy shabby shady
shaggy shaky sharp sheer shifty shiny shoddy short showy shrewd shrill shy sick sickly silent silky
silly silty simple skinny slack sleek sleepy slick slight slim slimy slinky sloppy slow slushy sly
small smart smelly smoky smooth smug snaky snappy snazzy sneaky snide snooty snowy snug soapy sober
soft soggy solemn solid soon sooty soppy sore sorry sound soupy sour spare sparse speedy spicy spiky
spiny spongy spooky sporty spotty spruce spry square squint stable staid stale stanch stark starry
steady steamy steely steep stern sticky stiff still stingy stinky stocky stodgy stolid stony stormy
stout strict strong stubby stuffy stumpy stupid sturdy suave subtle sudsy sugary sulky sullen sultry
sunny superb supple sure surly svelte swampy swank swanky sweaty sweet swell swift swish
tacky talkie tall tame tan tangy tardy tarry tart tasty tatty taut tawdry tawny teary teeny temp
tender tense terse testy thick thin thorny tidy tight timely timid tinny tiny tipsy toasty toothy
touchy tough trashy trendy tricky trim trite true trusty tubby twee
ugly uneasy unfair unholy unique unkind unripe unruly unsafe untidy untrue unwary unwise urban
urbane
vague vain vast very vile vivid vulgar
wacky wan warm warty wary watery wavy waxy weak weary wee weedy weepy weird wet wheezy whiny white
wicked wide wiggly wild wily wimpy windy wintry wiry wise wispy witty wobbly wonky wooden woody
woolly woozy wordy wormy worthy wrong
yeasty yellow young yucky yummy
zany zesty zippy
