<!doctype html>
<html lang="en">
<head>
  <meta charset="utf-8">
  <meta name="viewport" content="width=device-width, initial-scale=1">
  <meta name="description" content="String ticker tape round an office, so that news of the 1929 crash reaches the broker only after lunch.">
  <title>The Great Uninformed Broker</title>
  %SCRIPTS%
  %STYLES%
</head>
<body></body>
</html>
