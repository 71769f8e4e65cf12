<!doctype html>
<html lang="en">
<head>
  <meta charset="utf-8">
  <meta name="viewport" content="width=device-width, initial-scale=1">
  <title>Runners Strung Like Bunting</title>
  <meta name="description" content="Dress seven roped runners, raise the drawbridge, and arch them over the steamboat.">
  <link rel="icon" href="/icon.svg">
  %SCRIPTS%
  %STYLES%
</head>
<body></body>
</html>
