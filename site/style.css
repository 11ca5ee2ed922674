@import "stet/look";

@palette { color: #e9b96a }

html, body { height: 100%; overflow: hidden; background: #0d1428 }

#stage { position: fixed; inset: 0; width: 100%; height: 100%; touch-action: none }
