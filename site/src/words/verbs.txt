abate abduct abide abort abound absorb abuse accent accept access accord accuse ache act adapt add
addle adhere adjust admire adopt adore adorn advise affect affirm afford age agree aid ail aim air
alarm alert alight align allay allege allow allude allure ally alter amass amaze amble ambush amend
amount amuse anchor anger angle annex annoy anoint answer ape appeal appear append apply arch argue
arm arouse array arrest arrive ascend ask aspire assail assent assert assess assign assist assume
assure atone attach attack attain attend attest attire attune audit author avail avenge avert avoid
avow await awaken award awe axe babble back badger baffle bail bait bake bale balk ban band bang
banish bank banter bar bare barge bark barter base bash bask baste bat batch bathe batter battle
bawl bay beach bead beam beard beckon bed beep beg behave belch belie bellow belly belong belt
bemoan bench berate berth bias bicker bide bike bill billow binge bird blame blanch blanket blare
blast blaze bleach bleat bleep blend bless blight blind blink bloat block blog bloom blot bluff
blunt blur blurt blush board boast boat bob bode bog boggle boil bolt bomb bond bone boo book boom
boost boot bop border bore borrow boss botch bother bottle bounce bound bow bowl box brace brag
braid braise brake branch brand brave brawl bray breach breast breathe breeze brew bribe brick
bridge bridle brief brim broach broil bronze brood brown browse bruise brush bubble buck bucket
buckle bud budge budget buff buffer bug bulge bully bumble bump bunch bundle bungle bunk bunt buoy
burden burgle burn burp burrow bury bust bustle butt butter button buzz bypass cable cache cackle
cage cajole cake call calm camp cane canter cap caper capture care caress carpet carry cart carve
case cash cater cause cave cease cede cement censor center centre chafe chain chair chalk chance
change chant char charge charm chart chase chat cheat check cheep cheer chest chew chide chill
chime chip chirp choke chomp chop chuck chuckle chug churn circle cite claim clamp clang clank clap
clash clasp class claw clean cleanse clear cleave clench click climb clinch clink clip cloak clock
clog clone close clot clothe cloud clown club cluck clue clump clutch coach coast coat coax cobble
cock coddle code coerce coil coin collar collide color colour comb combat combine commute compare
compete compile comply compose compute con concede cone confide confine confuse conjure console
consume convey coo cook cool cope copy cord core cork corner couch cough count couple court cover
covet cow cower crack crackle cradle craft cram cramp crane crank crash crate crave crawl craze
creak cream crease create credit crest crimp cringe croak croon crop cross crouch crow crowd crown
cruise crumble crumple crunch crush crust cry cube cuddle cue cuff cull cup curb curdle cure curl
curse curve cycle dab dabble dam damage damn dampen dance dangle dapple dare darken darn dart dash
date daub daunt dawdle dawn daze dazzle deafen debate debit debut decant decay deceive decide deck
declare decline decode decree decry deduce deduct deed deem deepen deface defeat defect defend
define deform defuse defy deign delay delete deliver delude delve demand demean demote denote dent
deny depart depend depict deploy deport depose derail deride derive desert deserve design desire
desist detach detail detain detect detest detour devise devote devour dial dice dictate die diet
differ digest dilate dilute dim dine ding dip direct disable disarm dish dislike dismay disown
dispute ditch dither dive divert divide divorce dock doctor dodge doff dole dome don donate doodle
doom dope dose dot dote double doubt douse down dowse doze draft drag drain drape drawl dread dream
dredge drench dress dribble drift drill drip drizzle drone drool droop drop drown drug drum dry dub
duck duel dull dump dunk dupe dust dwarf dye earn ease ebb echo eddy edge edit educate effect egg
eject eke elapse elate elbow elect elevate elope elude email embark embody embrace emerge employ
empty enable enact encase enclose encode end endear endow endure engage engrave engulf enjoy
enlarge enlist enrage enrich enroll ensue ensure entail enter entice entitle envy equal equate
erase erect erode err erupt escape escort esteem etch evade even evict evoke evolve exact exalt
examine exceed excite excuse execute exempt exert exhale exile exist exit expand expect expend
expire explode explore export expose extend exude exult eye face factor fade fail faint fake falter
fan fancy fang fare farm fast fasten father fathom fatten fault favor favour fawn faze fear feast
feature feign fell fence fend ferry fester fetch feud fib fiddle fidget field figure file fill film
filter finance fine finger finish fire firm fish fit fix fizz fizzle flag flail flake flame flank
flap flare flash flaunt flavor flaw flay fleck fleece flex flick flinch flip flirt flit float flock
flog flood floor flop floss flour flout flow flower fluff flush flute foam focus fog foil foist
fold follow fool foot forage force ford forge fork form foster foul frame fray freak free fret
frill fringe frisk frizz frost froth frown fruit fry fudge fuel fumble fume fund furl fuse fuss gag
gain gall gallop gamble game gang gape garble garden gargle garner gash gasp gate gather gauge gawk
gaze gear gel gesture ghost gift giggle gild glance glare glaze gleam glean glide glimpse glint
gloat gloss glove glow glue gnash gnaw goad gobble golf gore gorge gossip gouge govern grab grace
grade graft grant graph grasp grate graze grease greet grieve grill grin grip gripe grit groan
groom groove grope ground group grouse growl grub grudge grumble grunt guard guess guide gulp gum
gun gurgle gush gust gut guzzle hack haggle hail halt halve ham hammer hamper hand handle hang
hanker happen harass harbor harden hark harm harness harp hash hassle hasten hatch hate haul haunt
hawk hazard head heal heap heat heave heckle hedge heed heel helm help hem herald herd hew hike
hinder hinge hint hire hiss hitch hoard hoax hobble hoe hog hoist hole holler hollow home hone honk
honor honour hood hook hoop hoot hop hope horn hose host hound house hover howl huddle huff hug hum
humble humor hunch hunger hunt hurdle hurl hurry hurtle hush hustle hype ice idle ignite ignore
image imagine imbibe imbue imitate immerse impact impair impale impart impede imply import impose
improve inch incite incline include indent index induce indulge infect infest inflate inform infuse
ingest inhale inject injure ink inquire insert insist inspire insult insure intend intern intone
intrude invade invent invert invest invite invoke involve irk iron isolate issue itch iterate jab
jail jam jangle jar jeer jerk jest jet jewel jiggle jilt jingle jinx jog join joke jolt jostle jot
joust judge juggle juice jumble jump jut keel key kick kid kill kindle kiss knead knee knife knight
knit knock knot label labor labour lace lack ladle lag lament lance land lap lapse lash last latch
lather laud laugh launch lavish layer laze leach leaf leak lean leap learn lease leash lecture leer
lessen letter level lever levy license lick lie lift light like liken limit limp line linger link
lisp list listen litter live load loaf loan loathe lob lobby locate lock lodge log loiter loll long
look loom loop loosen loot lop lope lord lounge love lower lug lull lumber lump lunch lunge lurch
lure lurk lust mail maim major malign man manage mangle map mar march mark market maroon marry mash
mask mass massage master mat match mate matter mature maul measure meddle meld mellow melt menace
mend mentor meow merge merit mesh mess mete meter mew migrate milk mill mime mince mind mine mingle
mint mire mirror miss mist misuse mix moan mob mock model modify mold molt moo moon moor mop mope
morph mother motion motor mould mount mourn mouth move mow muck muddle muffle mug mulch mull mumble
munch murder murmur muscle muse muster mutate mute mutter muzzle nab nag nail name nap narrate
narrow near need needle negate neigh nerve nest nestle net nettle nibble nick nip nod nose notch
note notice notify nudge numb number nurse nurture nuzzle obey object oblige observe obsess obtain
occupy offend offer ogle oil oink ooze open operate opine oppose opt orbit ordain order orient oust
outline owe own pace pacify pack pad paddle page pain paint pair pale palm pamper pan pander panel
pant parade parch pardon pare parent park parry parse part party pass paste pat patch patent patter
pause pave paw pawn peak peal pearl peck pedal peddle peek peel peep peer peeve peg pelt pen pepper
perch perish perk perm peruse pester pet phase phone phrase pick picket pickle picture piece pierce
pile pilfer pilot pin pinch pine ping pipe pique pirate pit pitch pity pivot place plague plait
plan plane plant plate play plead please pleat pledge plod plop plot plough plow pluck plug plumb
plume plunge ply poach pocket point poise poison poke police polish poll pollute ponder pool pop
pore port pose posit post pot potter pounce pound pour pout powder power praise prance prate pray
preach precede preen prep prepare preside press presume prey price prick pride prime print prize
probe prod produce profit promise promote prompt prop propose prove provide provoke prowl prune pry
pucker puddle puff pull pulp pulse pump pun punch punish punt puree purge purify purl purr purse
pursue push putt puzzle quack quail quake quash quaver quell quench query quest queue quiet quilt
quip quiver quote race rack radiate radio raft rage raid rail rain raise rake rally ram ramble ramp
range rank rankle ransom rant rap rasp rat rate ratify ration rattle ravage rave raze reach react
realise realize ream reap rear reason rebate reboot rebuke recall recant recede receive recite
reckon recline recoil record recycle redden redeem reduce reek reel refill refine reform refund
refuse refute regain regale regard reheat reign rein reject rejoice rejoin relate relax relay
release relent relieve relish relive reload rely remain remark remedy remind remove rename render
renew rent reopen repair repeal repeat repent replace replay reply report repose require rescue
resent reserve reside resign resist resize resolve resort rest restate restore result resume retail
retain retest retire retort retrace retry return retype reuse rev revamp reveal revel revere
reverse revert review revile revise revive revoke revolt revolve reward reword rhyme rib riddle
ridge riff rifle rig right rile rim ring rinse riot rip ripen ripple risk rival rivet roam roar
roast rob robe rock rocket roll romp roof room roost root rope rot rotate rouge round rouse roust
rout route rove row rub rue ruffle ruin rule rumble rumple rush rust rustle sack sadden saddle sag
sail salt salute salvage sample sand sap sate sauce save savor savour saw scald scale scalp scam
scan scar scare scent scheme school scoff scold scoop scoot scope scorch score scorn scour scout
scowl scrap scrape scrawl scream screen screw script scroll scrub scud scuff sculpt scurry seal
seam sear search season seat secede second secure sedate seduce seed seem seep seethe seize select
sense serve service settle sever sew shade shadow shame shape share shave shear sheathe shell
shield shift shin shine ship shirk shiver shock shoo shop shore short shout shove shovel show
shower shred shriek shroud shrug shuffle shun shunt shush shy sicken side sidle sift sigh sight
sign signal silence silt silver simmer simper sin singe single sip siphon sire site situate size
sizzle skate sketch skew skewer ski skid skim skimp skin skip skirt skulk slack slake slam slant
slap slash slat slate slave sled sleet slice slick slight slim slip slog slop slope slosh slot
slouch slow slug slump slur slurp smack smart smash smear smell smelt smile smirk smoke smooth
smudge smuggle snack snag snake snap snare snarl snatch sneak sneer sneeze sniff snip snipe snoop
snooze snore snort snow snub snuff snuggle soak soap soar sob sober sock soften soil solder solve
soothe sop sort sound soup sour source sow space spade spam span spank spar spare spark sparkle
spawn spear speck spell spew spice spike spill spiral spirit spite splash splay splice splint spoil
sponge spoof spook spool spoon sport spot spout sprain sprawl spray sprint sprout spur spurn spurt
spy square squash squat squawk squeak squeal squeeze squint squirm squirt stab stable stack staff
stage stain stake stalk stall stamp staple star starch stare start startle starve stash state stay
steady steam steel steep steer stem step stew stifle still stilt stint stir stitch stock stoke
stomp stone stoop stop store storm stow strain strand strap stray streak stream stress strew strip
stripe strive stroke stroll strum strut stub stud study stuff stumble stump stun stunt style subdue
subside suck suckle sue suffer sugar suit sulk sully sum summon sun sunder sup supply suppose surf
surface surge survey survive swab swamp swap swarm swat sway sweat swell swerve swig swill swindle
swipe swirl swish switch swivel swoon swoop sync tab table tack tackle tag tail tailor taint talc
talk tally tame tamp tamper tan tangle tap tape taper tar target tarry tart task taste tattle
tattoo taunt tax taxi team tease tee teem teeter teethe temper tempt tend tender tense tent term
test tether text thank thatch thaw thin thirst thrash thread thrill thrive throb throng thud thumb
thump thwart tick ticket tickle tidy tie tier tile till tilt time tin tinge tingle tinker tinkle
tint tip tiptoe tire tithe title titter toast toddle toggle toil toll tone tool toot top topple
torch toss total tote totter touch tour tousle tout tow tower toy trace track trade trail train
tramp trample trap trash travel trawl treat treble trek tremble trend trick trickle trifle trill
trim trip triple troll troop trot trouble truck trudge trump truss trust try tuck tuft tug tumble
tune tunnel turf turn tussle tutor twang tweak tweet twin twine twinkle twirl twist twitch type
unbolt uncoil undress unfold unfurl unhook unify unite unlace unload unlock unmask unpack unravel
unroll unseal unseat untie unveil update upend upgrade upload uproot urge use usher usurp utter
vacate value vanish vary vault vaunt veer veil vein vend vent venture verge verify vest vet veto
vex vibrate vie view violate visit voice void volley vomit vote vouch vow voyage wad waddle wade
waffle waft wag wage wager wail wait waive waken walk wall wallow waltz wander wane want war warble
ward warm warn warp wash waste watch water wave waver wax weaken wean weary weave web wed wedge
weed weigh weight welcome weld well wend wet whack whale wheel wheeze whet whiff while whine whip
whir whirl whisk whistle whiten whittle whoop widen widow wield wiggle will wilt wince winch wind
wing wink winter wipe wire wish witch wither wobble wolf wonder woo word work worm worry worsen
wound wow wrangle wrap wreak wreck wrench wrest wrestle wriggle wrinkle writhe wrong yank yap yawn
yearn yell yellow yelp yield yip yodel yoke zap zero zip zone zoom
