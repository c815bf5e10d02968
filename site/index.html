<!doctype html>
<html lang="en">
<head>
  <meta charset="utf-8">
  <meta name="viewport" content="width=device-width, initial-scale=1">
  <title>Phone Replacement Waves</title>
  <meta name="description" content="Plan phone replacements between contract endings and the end of security updates.">
  %SCRIPTS%
  %STYLES%
</head>
<body></body>
</html>
