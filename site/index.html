<!doctype html>
<html lang="en">
<head>
  <meta charset="utf-8">
  <meta name="viewport" content="width=device-width, initial-scale=1">
  <title>Make the Waves Meet</title>
  <meta name="description" content="Swim an orca, raise slow waves and then fast ones, and time them to rock a crate of fish off an ice floe.">
  %SCRIPTS%
  %STYLES%
</head>
<body></body>
</html>
