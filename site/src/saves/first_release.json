{"today":20879,"kites":[{"word":"MOUSE","flown_on":20881,"lost_on":20883},{"word":"SELF","flown_on":20882,"lost_on":20883},{"word":"FAIL","flown_on":20883},{"word":"THINE","flown_on":20880},{"word":"DEFINE","flown_on":20878}],"knots":[{"kite":2,"hold":{"branch":"rain"},"pair":{"first":65,"second":73}},{"kite":3,"hold":{"branch":"rain"},"pair":{"first":73,"second":78}},{"kite":3,"hold":{"branch":"nest"},"pair":{"first":78,"second":69}},{"kite":4,"hold":{"branch":"rain"},"pair":{"first":73,"second":78}},{"kite":4,"hold":{"branch":"nest"},"pair":{"first":78,"second":69}},{"kite":4,"hold":{"kite":3},"pair":{"first":73,"second":78}},{"kite":4,"hold":{"kite":3},"pair":{"first":78,"second":69}}],"blown":[20881,20882,20883,20878]}
