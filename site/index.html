<!doctype html>
<html lang="en">
<head>
  <meta charset="utf-8">
  <meta name="viewport" content="width=device-width, initial-scale=1">
  <title>A Kite a Day</title>
  <meta name="description" content="Add one word each day to a tree of tangled kites, before the wind frays their letters.">
  <link rel="icon" href="/kite.svg">
  %SCRIPTS%
  %STYLES%
</head>
<body></body>
</html>
