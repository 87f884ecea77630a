<!doctype html>
<html lang="en">
<head>
  <meta charset="utf-8">
  <meta name="viewport" content="width=device-width, initial-scale=1">
  <title>Ski Club Family Registration</title>
  <meta name="description" content="Place each child in a ski group, and check that an approved adult can make every drop-off and pickup.">
  <link rel="icon" href="favicon.svg">
  %SCRIPTS%
  %STYLES%
</head>
<body></body>
</html>
