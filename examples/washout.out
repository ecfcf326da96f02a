-- routes on ann's device, at line 15
route loop by ann: 3100 m, continuous
  1. gate -> summit, 1200 m forward on ridge 0..1200
       note 900 to 920 m after gate, at 900..920: spring (ann)
  2. summit -> gate, 1900 m backward on valley 1900..0

-- routes on bo's device, at line 19
route loop by ann: 3100 m, BROKEN
  1. gate -> saddle, 400 m forward on ridge 0..400
  2. saddle -> cairn, 400 m forward on ridge 400..800
       BREAK 100 to 250 m after saddle, at 500..650: washed out (cy)
  3. cairn -> summit, 400 m forward on ridge 800..1200
       note 100 to 120 m after cairn, at 900..920: spring (ann)
  4. summit -> gate, 1900 m forward on valley 1900..0

-- routes on every device
route loop by ann: 3190 m, continuous
  1. gate -> saddle, 400 m forward on ridge 0..400
  2. saddle -> cairn, 490 m forward on ridge 400..800
  3. cairn -> summit, 400 m forward on ridge 800..1200
       note 100 to 120 m after cairn, at 900..920: spring (ann)
  4. summit -> gate, 1900 m forward on valley 1900..0
