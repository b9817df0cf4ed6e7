@import "stet/look";
@palette { color: #e2a654; gray: warm }

html, body { height: 100%; overflow: hidden; background: #0d110b; }
main { position: fixed; inset: 0; display: grid; }
canvas { position: fixed; inset: 0; width: 100%; height: 100%; touch-action: none; }
#stage { position: relative; pointer-events: none; }
