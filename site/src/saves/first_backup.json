{"format":"kite_a_day_backup","tree":{"today":20884,"kites":[{"word":"MOUSE","flown_on":20881,"lost_on":20883,"winds_before":0},{"word":"SELF","flown_on":20882,"lost_on":20883,"winds_before":1},{"word":"FAIL","flown_on":20883,"winds_before":2}],"knots":[{"kite":2,"hold":{"branch":"rain"},"pair":{"first":65,"second":73}}],"blown":[20881,20882,20883]}}