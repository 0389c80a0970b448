<!doctype html>
<html lang="en">
<head>
  <meta charset="utf-8">
  <meta name="viewport" content="width=device-width, initial-scale=1">
  <title>Batch Starting Rhythm</title>
  <meta name="description" content="Paint one batch's use of shared equipment, and find the repeating rhythm of starts that yields the most.">
  <link rel="icon" href="/icon.svg">
  %SCRIPTS%
  %STYLES%
</head>
<body></body>
</html>
