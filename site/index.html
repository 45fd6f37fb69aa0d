<!doctype html>
<html lang="en">
<head>
  <meta charset="utf-8">
  <meta name="viewport" content="width=device-width, initial-scale=1">
  <title>Trousers While You Wait</title>
  <meta name="description" content="Plan a Lomé tailor’s seam, then watch him sew it while the customer waits inside the trousers.">
  <link rel="icon" href="icon.svg" type="image/svg+xml">
  %SCRIPTS%
  %STYLES%
</head>
<body></body>
</html>
