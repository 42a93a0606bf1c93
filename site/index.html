<!doctype html>
<html lang="en">
<head>
  <meta charset="utf-8">
  <meta name="viewport" content="width=device-width, initial-scale=1">
  <title>The Marriage of Two Islands</title>
  <meta name="description" content="Negotiate a wedding contract between floating kingdoms, and then live with it for forty years.">
  %SCRIPTS%
  %STYLES%
</head>
<body></body>
</html>
