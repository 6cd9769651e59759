<!doctype html>
<html lang="en">
<head>
  <meta charset="utf-8">
  <meta name="viewport" content="width=device-width, initial-scale=1">
  <title>Model Railway Track Closer</title>
  <meta name="description" content="Plan a tabletop railway, and find the spare pieces that will close its loop.">
  %SCRIPTS%
  %STYLES%
</head>
<body></body>
</html>
