able airy ample angry bald balmy bare big black bland blank bleak blond blue blunt bold bony bossy
brash brave brief bright brisk broad brown bulky bumpy burly bushy busy calm cheap chewy clean
clear clever close coarse cold cool corny cosy coy cozy crazy crisp crude cruel curly curt cute
daft damp dank dark dead deaf dear deep deft dense dewy dim dingy dire dirty dizzy drab dry dull
dumb dusty early easy edgy eerie empty faint fair false fancy fast fat feeble few fierce fiery fine
firm fishy fit fizzy flaky flat foamy foggy fond foul frail frank free fresh full funky funny furry
fussy fuzzy gaudy gentle giddy glad glum goofy gory grand grave gray great green grey grim grimy
gross gruff gusty hairy handy happy hard hardy harsh hasty hazy heady heavy hefty high hilly hoarse
holy hot huge humble husky icy idle inky itchy jolly juicy jumpy keen kind lacy lame lanky large
late lazy leafy leaky lean light lithe little lively lofty lonely long loose loud lousy lovely low
lowly lucky lumpy lush mad mean meaty meek merry messy mild milky misty moist moody mossy muddy
murky mushy musty narrow nasty near neat needy new nice nifty nimble noble noisy nosy nutty odd
oily old pale perky petty picky pink plain plump plush polite poor posh pretty proud puffy puny
pure pushy quaint quick quiet racy rainy rare rash raw ready red remote rich ripe risky rocky roomy
rosy rough round rowdy ruddy rude runny rusty sad safe salty sandy sane sassy saucy scaly scant
scarce scary seedy serene severe shady shaky sharp sheer shiny short showy shrewd shrill sick silky
silly simple sleek slick slight slim slimy slow small smart smoky smooth smug snowy snug soapy soft
soggy soon sooty sore sorry sour spare sparse spicy spiky stale stark steep stern stiff stony stout
strange strict strong subtle sulky sunny sure surly sweet swift tacky tall tame tangy tardy tart
tasty taut tense terse testy thick thin tidy tight tiny tough trim trite true ugly vague vain vast
vile wacky warm wary wavy waxy weak weary weedy weird wet white wide wild wily windy wiry wise
wispy witty woody wordy young yummy zany
