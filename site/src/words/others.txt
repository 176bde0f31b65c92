aback abacus abed ability ably aboard about above abroad abrupt absence absent absurd acacia
academy account achieve acidic acne acquire acrid acrobat across acting active actress actual
acumen acute address adieu adios admiral adrift adroit advance adverse advice afar afire aflame
afloat afoot afoul afraid afresh aft after again against agape aged ageless aghast agile aging
aglow ago agog agony aha ahead ahem ahoy ailment aimless airless airline airport airs ajar akin
alas albeit albino alchemy alcohol ale algae algebra aligner alike alit alive alkali all allergy
almanac almost alms aloft aloha alone along aloof aloud alpine already also always amateur amazing
ambient amen amiable amid amidst amino amiss amity ammo among amongst amply analogy anatomy ancient
and anemia anemone anew angelic angrily angst anguish angular animate anime anise anode anon
another ante antenna anti antique antsier antsy anxiety anxious any anybody anyhow anymore anyone
anytime anyway apace apart apathy apex apiece apology apparel applaud apricot apt aptly aqua
aquatic arable arcane archery archive archway arctic ardent ardor are argon arid arisen armless
armrest arose around arrange arrival arsenal arson artful article artisan artiste artless artwork
arty ashamed ashen ashore askew aslant asleep asphalt aspirin assault asthma astir astound astral
astray astride astute ate atheist athlete atomic atonal atrium attempt attract auburn auction
audible auditor august aura aurally austere average avian aviator avid avocado await aware awash
away awed awesome awful awhile awkward awoke awoken awry axial axis aye azure bacon bad bade badly
baggage baggy balance balcony bald baleful balloon banal bandage banquet barely bargain barley
baronet barrage barren barrier basal basalt bashful basic basics basil basis bassoon bastion bate
bathe bathtub battery batty beady bearded beastly beaten became because bedlam bedroom bedside
bedtime beef beefy beehive beeline been before began begat beget begonia begun behalf beheld behind
beige believe beloved below beneath benefit benign bent bereft berserk beset beside besides best
between bevy beware beyond bicycle bight bile billion binary bingo biology bionic biplane biscuit
bison bitten bittern bizarre bladder blanket blase blatant bled blemish blender blew bliss blister
blithe blitz blood bloody bloom blossom blown blunder blurry bluster boded bodily boggy bogus
boldly bolster bonfire bonsai booklet booster booze boreal boredom born borne borough botany both
bough bought boulder bouncy bouquet bovine boyish bracket brainy bramble bran brandy brass brassy
bravely bravery bravo brawny brazen breadth breaker bream bred breeder breezy brevity brewery brie
briefly brigade briny bristle brittle broaden broke broken brother brought brownie browser brunt
brutal bubbly buffalo builder built bulldog buoyant burglar burnt burrito but butcher buttery
buzzard bygone cabaret cabbage cabinet cacao cacti cactus cadence cagey calcium calf caliber calico
calmly calorie calves came candid candor canned cannot cant canteen capable capital capsize capsule
captain caption captive caramel caravan cardiac careful cargo caribou carrier cartoon cascade cash
cashier casual catcher catchy caterer catfish catnip cattle catty caught causal caution cavalry
caviar cease ceiling censure centaur central century ceramic certain certify chaff chalky chamber
channel chaos chaotic chapter chard charger chariot charity charter chaste chatter chatty cheaply
cheater checker cheddar cheeky cheery cheesy cheetah chemist cherish chess chic chicken child
chilly chimney china choosy choppy choral chose chosen chowder chrome chronic chubby chunky cider
cinch circa circuit cistern citadel citizen citric citrus civic civil clamber clammy clarify
clarity classic classy clatter cleaner clearly cleaver clergy climate climber cling closely closure
cloudy cloven clumsy clung cluster clutter coastal coaster cobalt cobbler coconut cogent coldly
collage collect college colonel comely comfort comfy comical command commend comment compact
company compass complex compost comrade concave conceal conceit concept concern concert conch
concise condemn conduct coney confess confirm conform conical conifer connect conquer consent
consist consort consult contact contain contend content contest context contort contour control
convent convert convex convict cordial coroner corps correct corrode corrupt cosmic cosmos costly
costume cottage could council counsel counter country courage courier covert crabby cracker crafty
craggy cranky crass crave craven crawler creaky creamy creator creeper creepy crept cress crevice
cricket crimson crinkle crises crisis crispy crochet crone crooked croup crucial cruelty cruiser
crumpet crunchy crusade crusty crux crystal cubic cuddly cuisine culprit culture cunning cupcake
curator curio curious currant current curtail curtain curtly curvy cushion custard custody cyan
cyclist cyclone cypress daily dainty dais dapper dare darkly darling data datum daunt daytime
deadly dealing dealt dearly dearth deathly debris decent decibel decimal deeply deer default
defence defense defiant deficit deflate deflect defrost deftly degrade deign deity delight deluxe
demise demur demure density dental dentist denture deplete deplore deposit depress deprive descend
descent desktop despair despise despite dessert destiny destroy develop deviant deviate devious
devoid devout diagram dialect diamond diarist dice dicey did diesel dietary digital dignity dilator
dilemma dimly dimness dint diploma dirt discard discern discord discuss disdain disease disgust
dismal dismiss disobey display dispose disrupt distal distant distort disturb ditto ditty diverge
diverse divine docile dodgy does doff doing dolphin domino donator done doorway dopey dormant
dorsal dost dotage dotty doubly dour dowdy downy dowse dozen drafty drank drastic drat draught
drawn dreamer dreamt dreamy dreary dregs dresser dressy drew dried drifter drily drivel driven
droll droplet dross drought drowsy drummer drunk dryly dryness dual duly dung dungeon dupe durable
duress during dusky dust dustbin dustpan dutiful dweller dwelt dwindle dynamic dynasty each eager
eagerly earache earless earlobe earnest earring earshot earthen earthly earthy easily east eastern
eatable eaten ebony echoes eclipse ecology economy edible edition eek eerily egad eighty either
elastic elastin elate elation elderly eldest elector elegant element elf elfin ellipse else elves
embassy emerald eminent emitted emotion empathy emperor empower empress emulate enchant enclave
endless endorse endue enforce enhance enliven enmity ennui enough enquire ensnare ensue entails
entire entrant entreat entropy entrust envelop envious episode epistle equally equator equine
equinox equity erasure ere ergo erosion errant erratic ersatz erudite essence esteems estuary
etcher eternal ethical ethnic ethos evade evasion evasive evenly ever every evident exactly example
except excerpt exclaim exclude exhaust exhibit exodus exotic expanse expense expiry explain exploit
express extinct extract extreme eyebrow eyelash facial facile faction factory factual faculty
failure fain faintly fairly fallen fallow fame famous fanatic fanfare fantasy far faraway farther
fashion fast fatal fateful fatigue fatness fatty faulty fauna fearful feather fecund fed federal
feebly feet feign feisty fennel feral ferment fertile fervent fervor fest festive festoon fetal
fetid fetus feudal few fewer fey fiasco fickle fiction fifteen fifth fifty fighter filial filmy
filth filthy finally finely finery finesse finite firefly firmly firstly fiscal fish fitful fitness
fixture flab flabby flak flannel flashy flatten flatter flavour flax flaxen fled fleecy flesh
fleshy flew flicker flimsy flinty flipper floppy flora floral florid florist floury flown flu
fluent fluffy flung flutter flux fodder foliage folks fondly foolish footage for forbade fore
foreign foreman foresee forever forfeit forgave forgery forgo forgot forlorn formal former formula
forth fortify fortune forty forward fought found founder foundry fragile frailty frankly frantic
freckle freedom freely freezer freight fresh freshen freshly frigate frigid frilly frisky fritter
frizz frizzy fro from frontal frosty frothy froze frozen frugal fruity fulfill fully fun funeral
fungal fungi fungus furious furnace furnish furor further futile gaiety gaily gal gallant galleon
gallery galore gamma gamut garbage garish garland garlic garment garnish gassy gateway gaunt gauze
gave gawky gay gazelle gee geese gelatin general generic genesis genetic genial genteel gently
gentry genuine genus geology getaway ghastly ghostly giraffe given glacial glacier gladden gladly
glamour gland glass gleaner glee gleeful glib glimmer glisten glitter global gloom gloomy glop
glossy glucose gluten gnarled goddess godly goes goggles going gold golden gondola gone goo goodbye
goodly gooey goose gorilla gorse gosh gosling gospel got gothic gotten gourmet gradual grainy
grammar granary grandma grandpa granite granola granule graphic grapple grass grassy gratify gratis
gravity gravy greasy greatly greed greedy greeter gremlin grenade grew griddle grimace grime grimly
grinder grisly grist gristle gritty groaner grocery groggy groovy grotto grown grubby gruel grumpy
guava guile guilt guilty gummy gunk gusto gutsy gymnast habitat had haddock haiku haircut hale half
halfway halibut hallway halves hammock hamster handbag handful handler handout handset happily
harbour hardly harmful harmony harness harpist harpoon harsh harvest has haste hastily hatchet
hateful hath hatless haughty hauler have having havoc hay headset health healthy heard hearsay
hearten hearty heat heaters heathen heather heave heavily heck hectare hectic heed heft heiress
held helium helpful hemp hence henna her herbal here hereby herein heroes heroic heroine heroism
herring hers herself hertz hewn hexagon hey hiatus hickory hid hidden hideous highly highway him
himself his history hither hmm hoarder hoary hockey holiday holster homely honest honesty hooray
hooves hopeful horizon hormone horny horrid horrify hospice hostage hostess hostile hotly hourly
hover how however hubris hugely huh humane humbly humid hummus humus hundred hung hungry hurrah
hurtful husband hush hydra hydrant hydrate hygiene hyper ice iceberg icily iciness ideally idiocy
idly idolise idyllic iffy ill illegal illness imagery immense immoral immune impasse impish implant
implore impress imprint impulse impure inane inapt inborn inbound incense indeed indie indigo
indoor indoors inept inert inertia inertly infamy infancy inferno infirm inflow influx info ingrate
inhabit inhaler inherit inhibit initial inkling inlaid inland innate inner inquest inquiry insane
inshore insider insides insight inspect install instant instead instill insular insulin insurer
intact integer intense interim into invalid inverse invoice inward inwards iodine ionic irate iron
ironic italic its itself jackpot jaded jagged janitor jargon jasmine jasper jaunty javelin jazz
jazzy jealous jerky jewelry jiffy jinx jittery journal journey jovial joyful joyous jubilee judo
juggler juice juniper just justice justify kale karate karma kayak keenly kelp ken kept kestrel
ketchup keyhole keynote kin kindly kindred kinetic kingdom kinship kitchen kith knelt knew knives
knotty known knuckle kosher kudos lace lacquer lacy laden ladybug laid lain laity lam lamely lank
lantern lanyard largely larva larvae larval lasagna lasting lastly latched lately latent later
lateral latex latrine latter lattice launder laundry lawful lawless lawsuit lax layman lazily leach
leaden leaflet leakage leaner leaning leant leapt learned learner learnt least leather lectern led
leery lees leeward leeway left lefty legal legally legible legibly legit leisure lengthy lenient
lent leopard leotard less lesser lest lethal lettuce levity lewd lexicon liable liaison liberal
liberty library lice licence lidless liege lieu life lifer lighten lighter lightly likely limber
limbo limply limy lineage linear lingo linkage linseed lint linter lioness lisp lit lite literal
livid loafer loamy loaner loath loather loaves lobster locally loco logical lone lookout loony
loopy loosely lore lost lots lottery loudly louse lovable lowland lox loyal loyalty lozenge lucent
lucid luck luckily luge luggage lullaby lunar lupine lurid lush luster lustre lusty lye lymph
lyrical machine macho made madly madman madness maestro magenta magic magical magma magnate magnify
mail mailbox mainly maize majesty malaria malice mallard mammoth manager manatee mandate manful
mangy manic mankind manly manna mansion mantis many mar mariner marital marquee marshal martial
mascara masonry massive mastery matey math matinee matrix matted mauve maximum may maybe mayhem
mead meager meagre mealy meander meanly meant measly meat media mediate medical meekly mega memento
men menial menorah mental mention mercury mere merely mermaid merrily message met mete mettle mica
mice microbe mid midair midday midst midway mien might mighty mildew mildly militia milk million
mimosa mindful mindset mineral mini minibus minimal minimum minty minus miracle mire mirth miserly
misread missile mission mistook mixture moaner modal modern modest modesty modular mohair moisten
moldy molten monarch mongrel monitor mono monocle monsoon monster monthly moonlit moose moot
moraine morally morbid more morning morose mortise most mostly mottled mourner mouse much mucky
mucus mud muggy mulish mumps mundane murk mush music musical musk musky muslin must mustang mustard
mutt mutton mutual myrrh myself mystery mystic nacre nailer naive naked namely narwhal nasal
nastier nastily natal natty natural naughty nausea naval nay neap nearby nearly neath neatly
necktie neglect neither nemesis nerdy nervous nervy nether network neural neuter neutral neutron
never newly newness news next nexus nicely nicety nigh nightly nil nimbly nimbus nine ninety nippy
nitrate nitro nobly nobody noir noisily nomadic nominal nominee non none nonstop nope nor normal
north nosh nostril not notable notably notepad nothing nougat nought nourish novelty now nowhere
nuclear nuclei nucleus numeral numeric nursery oaken oarsman oases oasis oatmeal obelisk obese
oblate obscure obtuse obvious ocarina occult oceanic ocher ochre octagon octane octopus oddly
oddness odds odious odyssey off offal offbeat officer offline offside oft often oil oily okay olden
ominous omitted once oneness onerous oneself ongoing onion online only onrush onshore onside
onstage onto onus onward onwards onyx ooh oops oozy opaque opener opinion opium opossum oppress
optical optimal optimum opulent opus orating oration orbital orchard ordeal orderly ordinal oregano
organic origami ornate ornery ostrich ouch ought ounce our ours outcast outcome outdid outdo
outdoor outer outgrow outlast outlier outlive outlook outpost outrage outside outward ovation over
overall overdo overdue overeat overlap overlay overly overrun oversee overt owed oxen oxeye oxygen
ozone package padlock pageant paid painful painter pajamas pal palette pall pallid pallor paltry
pancake panther papal paprika paradox paragon parapet parasol pare parity parlour parolee parsley
parsnip partake partial partly partner partway passage passion passive pastime pasture pasty patchy
pathway patient patriot patter pattern payment peace peachy peacock peasant peaty pebbly pelican
pelter penal penalty penance pence pendant pending penguin pennant pension pensive pent pep peppy
per percent perfect perform perfume pergola perhaps perplex persist persona pert pertain pesky
pesto petite petunia pewter phantom phew phlegm phoenix phony physics pianist piccolo pied piety
piggy pigment pilgrim pillage pinhole pioneer pious piracy pirate piste pitcher piteous pitfall
pithy pitiful pivotal placard placate placid plainly plait planer planner planter plaster plastic
plateau platoon platter playful pleaser plenty pliant plucky plumage plumber plummet plunder plus
poacher poetic poetry pointer pointy polar polenta polio polo pomp poorly popcorn popular pork
porous portent portion portly portray poser posh possess postage postal postman posture potato
potent pottery potty poultry poverty prairie prate prattle precise predate predict preface prefect
preheat prelude premier premise premium present pretend pretext pretzel prevail prevent preview
prey pricey prickle prickly prim primal primary primate primly printer prion privacy private privy
pro problem proceed process procure prodigy product profess profile program project prolong prone
pronto proper prophet pros prose prosper protect protein protest proudly proven proverb proxy
prudent pry psst psych public publish puce pudding pulpy pulsate pumice pumpkin pungent pupa purely
puritan purity purple purpose pursuit putrid putty pyramid qualify quality quantum quarrel quarter
quartet quartz queasy quicken quickly quietly quinoa quite quiz quorum quota rabid rabies raccoon
racial radial radiant radical radii radium radius radon ragged raider railing railway rainbow
rakish rambler ramen rampage rampant rampart ran rancher rancid rancor random rang ransack ranter
rapidly rapport rapt rapture rarely raring rashly raspy ratchet rather rattan ratty ravioli rawness
rayon raze reactor reader readily realign realise realism realist reality really realty reasons
rebirth rebound rebuild rebuilt receipt recent recital reclaim recluse recon recount recover
recruit rectify reddish redid redness redo redone redrew redux redwood reedy referee reflect
refrain refresh refugee refusal regal regatta reggae regroup regular relapse relearn reliant remade
remiss remnant remorse removal renal rend renewal renown renter reorder repaid repaint replant
replete replica repress reprint reprise reptile repulse repute request reran rescind rescuer
reshape residue resound respect respire respite respond restart restful restive restock retails
rethink retinal retinue retiree retold retook retouch retrain retread retreat retrial retro retsina
reunion reunite reveler revelry revenge revenue reverie revisit revival rhubarb rice riches rickety
rife rightly rigid rioter riotous riposte risen risotto ritzy rivalry rivulet roadway roamer roast
roaster robotic rode roman romance rooftop rooster rosebud rosette rostrum rotary rote rotten
rotund roughly roust routine rowboat royalty rubbish rubble rudely rueful rugby rugged rummage
rummy rump runic rupture rural rustic sacred sadly sadness safely saffron said saint saintly
salient saline saliva sallow salt saltier same sampler sand sandbar sanely sang sanity sank sans
sapling sappy sarcasm sardine sat satchel satiate satisfy saunter sausage savanna savory savvy
sawdust sawn say scallop scamper scandal scanner scanty scarlet scarves scatter scenery scenic
scepter sceptre scholar science scoot scooter scotch scraper scratch screech screed scruffy scruple
scud scuffle scuttle seabed seabird seafood seagull sealant sealer seaman seamen seamy seaport sear
seasick seaside seasons seaweed seclude secrecy secrete section secular sedated seemly seen seep
segment seine seizure seldom self selfish selves semi seminal seminar senator senile senora sensory
sent sepia serf serge series serious serpent servant servile session setback settee settler seventh
seventy several sewage sewn sex sextant shabby shackle shaggy shaken shall shallot shallow shalt
shampoo sharpen sharply shatter shaven she sheaf sheep shelter shelve shelves sherbet sheriff shh
shifty shimmer shingle shod shoddy shone shook shooter shopper shorn shorten shortly shot shots
should shown shrank shrivel shrunk shudder shutter shuttle shyer shyest shyly shyness sibling sic
sickle sickly sienna signify silent silica silicon silk silken silty silvery simian similar simply
since sincere sinewy sinful sinless sinuous sisal sixteen sixty skeet skeptic sketchy skilled
skillet skimpy skinny skipper skylark skyline slacken slacker slag slain slake slander slang
slasher slaw sleazy sled sleeker sleeper sleepy slender slept slew slid slier slipper slither
sloppy slowly sludge slumber slung slunk slurry slush slushy sly slyly smasher smelly smelt smelter
smiley smitten smog smolder smote smother smug smugly snapper snappy snarky snazzy sneaker sneaky
snicker snide snippet snit snooty snorer snorkel snow snowman snuck snugly soap society sodden
sodium sods softly soil solace solar sold soldier solely solemn soloist soluble solvent somber
sombre some someday somehow someone sonar sonic soppy soprano sorcery sordid sorely sought soulful
soup soupy south sown soya spacey spangle spaniel spank spanner sparrow spartan spatial spatter
spatula speaker special species specify speckle specter spectre sped speedy speller spelt spender
spent sphinx spilt spinach spinal spindle spinner spiny splurge spoiler spoilt spoken spongy
sponsor spooky sporty spotter spotty sprang sprung spry spun sputter squeaky squishy stably stadium
stagger staid stalker stamina stammer standby stank stapler starlet starlit starry starter stasis
stately static station stature status statute staunch stealer stealth steamer steamy steel steely
steeple stein stellar stencil sterile sternly steroid steward sticker sticky stiffen stilted
stinger stingy stinky stipend stirrup stocky stodgy stole stolen stolid stomach stoner stonier
stood stopper storage stormy strata stretch strewn strider strife striker stringy stripy strode
strove struck strudel strung stubble stubby stucco stuck student stuffy stumpy stung stunk stupid
sturdy stutter stylish stylist suave subject sublime subsidy subtly succeed success succumb such
suction sudden suds sudsy suet suffice sugar sugary suggest suing sulfur sullen sultry summary sumo
sunbeam sunburn sundial sundown sundry sung sunk sunken sunless sunlit sunrise sunup super superb
supine supple support supreme surely surety surgeon surgery surmise surname surpass surplus surreal
sushi suspect suspend sustain svelte swagger swallow swam swampy swanky sweater sweaty sweeper
sweeten sweetly swelter swept swiftly swimmer swine swollen swore sworn swum swung sylvan symptom
synonym syntax syringe syrupy tableau tacit tact tactful tactics tactile tad tadpole taffy tainted
taken takeout tamely tangent tankard tannin tansy tantrum tapioca tardy tare tarmac tarnish tartar
tartly tastier tatter tattler tatty taught taupe tautly tawdry tawny tea teacher teak tearful
tearoom teary teat teatime tedious tedium teenage teeny teeth teller tempest tenable tench tendril
tenfold tennis tensile tension tenth tenuous tepid termite terrace terrain terrier terrify terrine
testify testy textile texture than thane thanks that the theater theatre thee their theirs them
then thence theorem therapy there thereby therein thermal thermos these theses thesis they thicken
thicket thief thieves thimble thine thinker thinly third thirsty thirty this thistle thorax thorny
those thou though thought threw thrice thrift thrifty through thrown thunder thus thy tidal tidily
tidings tighten tightly tigress tiled till timely timeout timid tinder tine tinny tipsy tiptoe
tiptop tis toaster toasty tobacco today toddler toenail tofu tog told tomato tonal toner tonight
too took toolbox tooth toothy topaz topical topsoil tore torment torn tornado torpedo torpid torpor
torrent torrid torsion torture torus totally touchy toughen tourism tourist toward towards toxic
tracery tracker tractor traffic tragedy tragic trailer trainee trainer traipse traitor transit
trapeze trapper trashy trawl trawler treacle treadle treason treed treetop trellis trendy trestle
trey triage tribal tribune tribute trice tricky trident trier trigger trilogy trinity trinket tripe
triplet triumph trivia trivial trod trolley trooper troth trotter trounce trouser truffle truly
trumpet trundle trustee trusty tsk tsunami tubby tugboat tuition tulle tumbler tun tuneful tuner
turbid turbine turmoil turnout twain twang twee twelfth twelve twenty twice twister typhoon typical
tyranny ugh ukulele ultra umber unable unaided unapt unarmed unaware unbent unborn unbound uncanny
uncap unclean unclear uncover uncut undated undead under undergo undid undo undoes undoing undone
undue unearth unease uneasy uneaten unequal uneven unfair unfed unfit unhappy unheard unholy unhurt
unicorn uniform unique unison unjust unkind unknown unlatch unlearn unleash unless unlike unlined
unlit unloved unlucky unmade unmet unmoved unnamed unnerve unpaid unrated unread unreal unrest
unripe unruly unsafe unsaid unscrew unseen unsent unset unsold unsound unspent unstuck unsung
unsure untamed untidy until unto untold untried untrue unused unusual unwary unwed unwell unwise
unworn unwound upbeat upfront upheld uphill upkeep upon upright upriver upstage upstart uptake
uptown upward upwards upwind uranium urban urbane urgency urgent urine usable useful useless usual
usually usurp utensil utility utilize utmost utopia utterly vacancy vacant vaccine vagrant vaguely
vainly valiant valid valor vampire vanilla vanity vantage vapid variant variety various varnish
vastly vaunt veg vehicle vellum velvety venison veranda verbal verbose verdant verdict verily
verity vermin vernal version versus vertex vertigo verve very vestige veteran via viable viaduct
vibrant vicious victory vigor village villain vim vinegar vintage vintner violent viral virile
virtual viscous vise visible visitor vitamin vivid vogue volcano voltage vortex voyager vulgar
vulture vying wadi wailer walkway wallaby wan wane wanly warbler warfare warily warlike warmly
warmth warrant warrior wartime was watcher watery waxen wayside wayward weakly wealth wealthy
wearily weather website wee weeder weekday weekend weekly weepy weighty welfare welsh went wept
were west western wetland wetness what wheat when whence where whereas whether whey which whilst
whimper whimsy whiny whisker whiskey whisper whist whit who whoa whoever wholly whom whose why
wicked wicker widely wife wildcat wildly wilful willful willowy wilt winch winsome wintry wisely
wishful wispy wistful with within without witless witness wives wizened wobbly woeful woke woken
wolves woman women won wonky wont wooded wooden wool woolen woolly woozy wore workday workman
workout worldly wormy worn worse worship worst worth worthy would wove woven wow wrapper wrath
written wrongly wrote wrung wry wryly xenon yardage yay yea yeah yearly yeoman yep yes yet yip yoga
yokel yon yonder yore you your yours youth yucky yule yum zeal zealous zed zen zesty zinc zing
zippy zonal
