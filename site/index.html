<!doctype html>
<html lang="en">
<head>
  <meta charset="utf-8">
  <meta name="viewport" content="width=device-width, initial-scale=1">
  <title>Gentling the Kelpie</title>
  <meta name="description" content="Win the trust of a Scottish water horse, and learn which of its invitations are tricks.">
  %SCRIPTS%
  %STYLES%
</head>
<body></body>
</html>
