arise awake bear beat become befall behold bend bet bid bind bite bleed blow break breed bring
build burst buy cast catch choose cling come cost creep cut deal dig draw drink drive dwell eat
fall feed feel fight find flee fling fly forgive forsake freeze get give grind grow hear hide hit
hold hurt keep kneel know lay lead leave lend let lose make mean meet mislay mistake pay prepay put
quit read recast redraw remake rend repay reread resell resend retake retell rewind rewrite rid
ride rise run say see seek sell send set shake shed shoe shoot shrink shut sing sink sit slay sleep
slide sling slink slit smite speak speed spend spin spit spread spring stand steal stick sting
stink stride strike string swear sweep swim swing take teach tear tell think throw thrust tread
unbend unmake unwind uphold wake wear weep win wring write
