<!doctype html>
<html lang="en">
<head>
  <meta charset="utf-8">
  <meta name="viewport" content="width=device-width, initial-scale=1">
  <title>Who Is Repeating Whom</title>
  <meta name="description" content="Nest an antiquity’s sources under those they copied, and see which years of its ownership have independent support.">
  %SCRIPTS%
  %STYLES%
</head>
<body></body>
</html>
