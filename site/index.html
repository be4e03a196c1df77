<!doctype html>
<html lang="en">
<head>
  <meta charset="utf-8">
  <meta name="viewport" content="width=device-width, initial-scale=1">
  <title>Newsletter Run Shelf</title>
  <meta name="description" content="See how complete a run of newsletters is, and which issues to ask the neighbors for.">
  %SCRIPTS%
  %STYLES%
</head>
<body></body>
</html>
