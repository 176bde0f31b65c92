abbey abbot abet abhor abode abuser abyss ace acid acorn acre action actor adage adder addict adept
admirer admit adobe adult advent adverb advert aerial affair agate agency agenda agent aide airway
aisle album alcove alder ale alias alibi alien alley allot alloy almond aloe alpaca alpha altar
alto amber amnesty amoeba amp amulet analog angel angler animal ankle anklet annal annual annul
anode anorak ant anthem antic antler anvil aorta aphid app apple apron arbor arc arcade archer area
arena aria armada armor armour armpit army aroma arrow art artery artist ascent ash aside asp
aspect aspen asset aster asylum atlas atoll atom attic auger aunt auntie aura aurora auto autumn
avatar avenue awl awning axiom axle azalea babe baboon baby backer backup badge bag bagel baker
bakery ball ballad ballet ballot balm balsa bamboo banana bandit bane bangle banjo banker banner
barb barber bard barn baron barrel barrow basin basket bass bath bather baton bauble bayou bazaar
beacon beagle beak beaker bean beanie beard bearer beast beater beauty beaver bee beech beef beeper
beer beet beetle beggar begin being belfry belief bell belle belly bench beret berry beta better
bevel bib bible bicep bidder bight bigot biker bikini bin binder biome biped birch bird birdie
birth bishop bistro bit biter bitter black blade blank blaster blazer blimp blip blob bloc bloke
blond blonde blood blouse blower blue blurb boa boar boaster boater bobbin bobcat bodice body
boiler bomber bongo bonnet bonus boon boor booth borer bosom boss bottom bough bounty bout bower
bowler boxer boy bra brace brain brat brawn bread breast breath brewer briar brick bride brine
brink brogue broker brooch brook broom broth brow brunch brute bucket buddy budgie buffet buggy
bugle bugler bulb bulk bull bullet bum bumper bun bung bunker bunny bureau burger burner burr burro
bus bush bushel butler buyer buzzer bye bylaw byte byway cab cabal cabin caddy cadet cadre cafe
cairn caller camel cameo camera camper campus can canal canary cancel cancer candle candy cane
canine cannon canoe canon canopy canvas canyon cape captor car carafe carat carbon card career
carer carol carp carrot cartel carton carver casing casino cask casket caste caster castle cat
catch catkin caveat cavern cavity cedar celery cell cellar cello census cent cereal chalet champ
chap chapel chaser chasm cheek cheese chef cheque cherry cherub chest chick chief chili chimp chin
chink chisel chive choice choir choker chord chore chorus chum chunk church chute cicada cider
cigar cinder cinema cipher circus cirque city clam clamor clan claret clause clay cleaner cleat
clef cleft cleric clerk cliche client cliff climax clime clinic clique clod closet cloth clout
clove clover clue coach coal cob cobra cobweb cocoa cocoon cod coda coder coffee coffer coffin cog
cohort cola cold collie colon colony colt column coma combo comedy comet comic comma commit common
compel condo condor cone confer consul convoy cooker cookie cooler coop coot cop copier copper
copse coral cord cordon corgi corn cornea cornet corona corpse corral corset cot cotton couch
cougar county coup coupe coupon course cousin cove coven cow coward cowboy cowl coyote crab crag
crater cravat crayon craze creed creek crepe crew crib crier crime crisp critic crock crocus crone
crony crook crumb crust crutch crypt cub cubit cuckoo cud cult cup cupid cur curate curd curfew
curio curler curry cursor cusp custom cutlet cutter cygnet cymbal cynic cyst dad daddy dagger
dahlia dairy daisy dale dame damper damsel damson dancer dandy danger darter dasher day deacon
dealer dean dear death debt debtor debug decade decal deceit decor decoy deed defer degree deity
deli dell delta deluge demo demon den denial denim depot depth deputy derby desk despot deter deuce
device devil dew diadem dialog diaper diary digger digit dike dime dimple din diner ding dinghy
dinner diode dipper dirge disc disco dish disk dispel diva divan diver divot docket dodo doe doer
dog dogma doily doll dollar dollop dolly dolt domain dome donkey donor donut door dope dorm dosage
dough dove dowel dowry dozen dragon drake dram drama draper drawer drawing drier driver drove
drover druid drunk dryad dryer duct dud dude due duet duffer dugout duke dummy dunce dune duo dusk
duster duty duvet dyer dynamo eagle eaglet ear earful earl earner earth earwig easel eater eatery
eave eclair edict editor eel effigy effort egg ego egret eider eight eighth elder elegy eleven
elite elixir elk elm embed ember emblem embryo emir emit emoji empire emu enamel encore ending
enemy energy engine enigma enrol ensign entity entree entry envoy enzyme eon epic epoch equip era
eraser ermine errand error essay estate ester etcher ether ethic etude eulogy euro eve event evil
ewe ewer exam excel excess expel expert expo extent extol extra eye eyelet eyelid fable fabric
facade facet fact fad fader fair fairy faith faker falcon family famine fang farce farmer fat fate
faucet faun fax feat fedora fee feeder feeler feeling feint feline fellow felon felt female femur
fen fencer fender fern ferret fete fetter fetus fever fiance fiber fibre fief fiend fiesta fife
fifth fig filer filet filler fillet filly fin final finale finch finder fiord fir first fisher fist
fitter five fixer fjord flair flan flange flask flat flea fleet flier flint floe floret flour flue
fluid fluke flume flurry flute flyer foal foe foible folder folio folk folly fondue font food
footer foray forbid forest forget format fort forte forum fossil fount four fourth fowl fox foyer
framer franc fraud frenzy friar fridge friend frieze fright frill frock frog frolic frond front
fruit fryer fugue funnel fur furrow fury fusion futon future gable gadget gaffe gaggle gainer gait
gaiter gal gala galaxy gale galley gallon gambit game gamer gamut gander gang gannet gantry gap
garage garb garnet garret garter gas gasket gator gavel gazebo gazer gecko geek gem gender gene
genie genius genome genre gent geode gerbil germ geyser ghost ghoul giant gibbon gibe gig gill gilt
gin ginger girder girdle girl girth gist giver gizmo glade gland glass glen glider glitch glob
globe glory glove glut glyph gnat gnome gnu goal goalie goat goatee gob goblet goblin god goer gold
golfer goner gong good goody goof goon gopher gourd gown grader grail grain gram grange granny
grape grater grave gravel gravy gray grebe green grey grid grief grille grit grocer groin grout
grove grovel grower growth guest guild guise guitar gulch gulf gull gullet gully gunner guppy guru
gutter guy gym habit hacker hag hair hake hall halo halter ham hamlet hangar hanger hare harem hart
hat hater hatred hatter hauler haunch haven hay haze hazel header healer hearer hearse heart hearth
heater heath heaven heifer height heir heist helix hell hello helm helmet helper hemline hen herb
herder heresy hermit heron hex hiccup high hijack hiker hill hilt hind hip hippie hippo hitter hive
hob hobby hobo hock holder holly homage homily honey hoodie hoof hoop hopper horde hornet horror
horse hostel hotel hour hovel hub hubcap hue hulk hull human humbug humour hump hunk hunter husk
husky hut hutch hybrid hyena hymn hyphen icicle icing icon idea ideal idiom idiot idler idol idyll
igloo iguana ill imp impala impel inbox income incur infant infer ingot injury inlay inlet inmate
inn inning input inroad insect inset inside insole instep intake intent inter intro ion iota iris
ironer irony island isle islet item ivory ivy jack jackal jacket jade jaguar jailer jamb jaunt jaw
jay jean jeep jeer jelly jersey jester jetty jewel jib jibe jig jigsaw jitter jive job jockey
jogger joiner joint joist joker joule jowl joy jug juicer jumbo jumper jungle junior junk juror
jury karat kayak kazoo kebab keeper keg kennel kerb kernel kettle key keypad keyword khaki kicker
kidnap kidney killer kiln kilo kilt kimono kind king kink kiosk kipper kisser kit kite kitten kitty
kiwi knack knave knee knell knight knob knoll koala lab lackey lad ladder lady lager lagoon lair
laird lake lama lamb lamp lancer lancet lander lane lapel laptop larch lard larder lariat lark
laser lass lasso lath lathe latte laurel lava law lawn lawyer layout lea leader league leaver ledge
ledger lee leech leek leg legacy legend legion legume lemma lemon lemur lender length lens lentil
leper lesion lesson levee liar libel lichen lid liege lien lifer lifter lilac lilt lily limb lime
limo limpet linden line linen liner lineup lining linnet lintel lion lip lipid liquid liquor litany
liter litre liver livery lizard llama loader loafer loam loaner lobe local locale loch locker
locket locust lode lodger loft logger logic login logo loin loner loo lookup loon looter lord lorry
loser loss lot lotion lotus lout lover low luck luge lumen lunch lupin lupine lurker lute luxury
lynx lyre lyric macaw mace macro madam mage maggot magnet magpie maid maiden mailer main major
maker makeup malady male mall mallet mallow malt mama mamba mammal mane manger mango mania maniac
manner manor manse mantel mantle mantra manual manure maple marble mare margin marina marine marker
marlin marmot marrow marsh mart marten martin martyr marvel mascot masher mason mast mat math
matron matte maw maxim mayor maze mead meadow meal meaning meat medal median medic medium medley
meeting melee melody melon member meme memo memoir memory mender menu mercy merger merlin mesa
metal meteor method metre metric metro middle midge mile miler miller millet mimic mimosa miner
minion mink minnow minor minuet minute mirage miser misery misfit mishap mister mite miter mitre
mitt mitten mixer moat mobile mocha mode modem module mogul molar mole mom moment mommy money monk
monkey month moo mood moon moped mopper moral morale morel moron morsel mortal mortar mosaic mosque
moss mote motel motet moth motif motive motto mound mouser mousse mover movie mower muck mud muff
muffin mugger mule mullet mum mummy mural muscle museum musket mussel mutant mutiny mutt myriad
myrtle myth nacho nadir nanny nape napkin nation native nature nave navel navy nebula neck nectar
neon nephew nerd nerve nester neuron newbie newt nib niche nickel niece night nine ninja ninth
nipper nit nitwit noble node nodule noise nomad noodle nook noon noose norm nose nosh notion noun
nova novel novice nozzle nuance nub nude nugget null nun nut nutmeg nylon nymph oaf oak oar oat
oath oblong oboe occur ocean ocelot octave octet oddity ode odor odour office offset ogre oiler
oink okra oldie olive omega omelet omen omit one onion onset opal opener opening opera opiate optic
option oracle oral orange orator orb orca orchid ordeal ore organ origin oriole orphan osier osprey
other otter ounce out outage outbox outcry outfit outing outlaw outlay outlet output outrun outset
outwit oval ovary oven owl owlet owner oxide oyster pacer packer packet pact paddy padre paean
pagan pager pagoda pail pal palace palate pall pallet panda pane panel pang panic pansy pantry papa
papaya paper par parcel parent pariah parish parka parlor parody parole parrot parser parson party
passer past pasta pastel pastor pastry pate path patina patio patrol patron patty pauper payee
payer payoff payout pea peach peanut pear pearl peat pebble pecan peeler peeper pellet pencil penny
peon peony people peril period perm permit person peso pest pestle petal petrel petrol pew phial
phobia photo photon piano piazza picker pickup picnic pie pier pig pigeon piglet pike pill pillar
pillow pimple pincer pinion pink pint pinto pip piper pistil pistol piston pita pith piton pixel
pixie pizza plaid plain planer planet plank plaque plasma player plaza plea plier plinth plover
ploy plum plume plural plus pod podium poem poet poker pole policy polka pollen polyp pompom poncho
pond pony pooch poodle pope poplar popper poppy porch portal porter poser posse possum poster posy
potion pouch pram prank prawn prayer prefer prefix prep preset priest primer prince prior priory
prism prison prod prom prong proof propel proton prow proxy prude psalm psyche pub puck puddle
puffin pug pulley pulpit pulsar puma pummel pundit punk punnet punter pup pupil puppet puppy puree
purist purl purser pusher putter pylon pyre python quad qualm quark quarry quart quasar quay queen
quiche quill quince quirk quota rabbi rabbit rabble racer racket radar radish raffle rafter rag
raider raisin rajah raker ranch ranger ranter rapid rapier rapper raptor rarity rascal rash rasher
raster rat rater rating ratio ravel raven raver ravine ray razor reader reading real realm reamer
reaper rebate rebel rebus rebut recap recess recipe rector recur red reed reef refer refit reflex
refuel refuge regent regime region regret relic relief remit remix remote rental renter repast
repel rerun resale reset resin retina revue rhea rhino rhythm ribbon rice rider ridge riff rift
rigor rill rim rime rind ring ringer rink rioter ripper riser rite ritual river roach road roamer
roan robber robin robot rocker rod rodent rodeo roe rogue role roller rondo roof roofer rook rookie
rosary rose rosin roster rota rotor rouge router rover rowan rower royal rubber ruble rubric ruby
ruck rudder ruff rug ruler rum rumba rumor rumour rump rune rung runner runt runway rupee ruse rusk
russet rut rye saber sable sabre sac sachet safari safe safety saga sage sailor saint sake salad
salami salary sale salmon salon saloon salsa salve salvo samba sandal sander sari sarong sash satin
satire satyr sauce saucer sauna saute savage savant saver saving saying scab scalar scaler scalp
scamp scarf scarp scene schema scion sconce scone scope scorer scree screed scribe scrum scull scum
scythe sea sealer seance seater seating secret sect sector sedan sedge seeder seeker seer seesaw
seine selfie seller senate sender senior sensor sentry sepal sequel sequin serf serge serial serif
sermon serum server sesame settee setter setting setup seven sewer shack shaft shaker shale sham
shaman shandy shank shanty shaper shard sharer shark sharp shaver shawl sheath sheen sheet sheik
sherry shim shin shiner shire shirt shoal shred shrew shrike shrimp shrine shrub siding siege
sierra siesta sieve sifter signer signet silk sill silo silt silver simile sine sinew singer sinker
sinner sinus sipper sir siren sister sitar sitcom sitter six sixth skater skein skier skiff skill
skink skit skull skunk sky slab slalom slat slayer sledge sleet sleeve sleigh sleuth slew slicer
slider slime sliver slob sloe slogan sloop sloth sluice slum smith smock smog smoker snail sniper
snob snorer snout soaker socket sod soda sofa sole solid solo solver son sonar sonata song sonnet
soot sop sorbet sore sorrel sorrow sorter sortie soul sower soy spa spacer spade spasm spat spate
spec speck speech sphere spider spiel spigot spine spinet spire spleen splint split spoke spore
spouse sprat spree sprig sprite spruce spud squad squall squat squib squid squire stag stager stair
stamen stance stanza star stat statue stave stead steak steed stein stench stent steppe stereo
stern stigma stile stilt stint stoat stoic stoker stole stoner stool storey stork story stout stove
strait strap straw street strip strobe strop strum strut studio stupor sty stylus sub submit subset
suburb subway sucker suede suffix suite suitor sultan summer summit sump sundae sunset supper
surfer suture swain swan swath swede sweet swift swig sword symbol synod syrup system tabby tablet
taboo taco tad taker talc tale talent talker talon tamale tamer tandem tang tango tank tanker
tanner tansy taper tapir tapper tare tariff tarn taro tarot tarp tart tartan tassel taster tatter
tavern tea teacup teal teapot teasel teaser teat teddy teen teller temp temple tempo ten tenant
tendon tenet tenon tenor tensor tent tenth tenure tepee tern terror tester thane theft theme theory
thigh thing third thong thorn threat three throat throb throe throne thrum thrush thug thyme tiara
tibia tic ticker tidbit tide tier tiff tiger tiler tiller timber timbre timer timing tine tinsel
tipper tipple tirade tissue titan tithe toad toe toffee tog toga toiler toilet token tom tomb
tomcat tome ton toner tong tongue tonic tonne tonsil topic topper tor torque torso tort torte tot
totem toucan toupee towel tower town toxin tracer tract trader trait tram trance trauma tray
treadle treaty tree trek tremor trench tress triad trial tribe trike trio trivet trope trophy
tropic trough troupe trout trove trowel truant truce truism trunk truth tryst tsar tub tuba tube
tuber tuft tulip tummy tumor tumult tun tuna tundra tuner tunic turban tureen turkey turner turnip
turret turtle tusk tutu tuxedo tweed twig twill twinge twit two tycoon tyke typist typo tyrant tyre
udder ulcer umpire uncle union unit unity unpin unplug unwrap unzip upland uplift upper uproar
upset upshot upside upturn urchin urn usage user vacuum vale valet valley valve vamp van vandal
vane vapor vapour vase vassal vat veal vector vegan vein velvet vendor veneer venom venue verb
verse vessel vial vibe vicar vice victim victor video viewer vigil villa vine vinyl viol viola
violet violin viper virtue virus visa visage vise vision visor vista visual vital vixen vocal vodka
vole volt volume voter vowel wader wadi wafer wagon waif waist waiter waiver walker wall wallet
walnut walrus wand warden ware warning warren wart washer wasp waster watt way weapon wearer weasel
weaver weeder week weevil weir welder welt whale whaler wharf wheat whelk whelp whiff while whim
whiner whisky white whole whorl wick wicket widget width wig wigwam wiki wild wile willow wimp
winder window wine winery winger winner wiper wisdom wisher wisp wit witch wizard woe wok wombat
wood woof wool word worker world wraith wreath wren wretch wrist writ writer yacht yak yam yard
yarn year yeast yen yeti yew yogi yogurt yokel yolk youth yucca yurt zealot zebra zed zenith zephyr
zest zigzag zinnia zipper zither zodiac zombie zoo
