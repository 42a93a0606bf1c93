.sky {
  display: block;
  width: 100%;
  height: 100%;
  background: linear-gradient(var(--air));
}

.sky-fair { --air: #6fa9d8, #bcd9e6 50%, #fbdcb4 88% }
.sky-gale { --air: #4f8794, #a5c4bb 55%, #e4e3bd; --cloud: #e3ece2; --gloom: 6% }
.sky-thunder { --air: #2f3656, #5b6485 60%, #8f8fa3; --cloud: #767d9a; --gloom: 22%; --sun: transparent }
.sky-blizzard { --air: #6d82a8, #a9b9d2 55%, #d5deea; --cloud: #eef3fa; --gloom: 8%; --sun: #eef3fa }
.sky-drought { --air: #e58f4b, #f5c477 50%, #fbe6b0; --cloud: #ecc88d; --sun: #fffbe8 }
.sky-fog { --air: #929ca6, #c3c8c8 55%, #dddcd4; --cloud: #e9e9e4; --sun: #f3f0e088 }
.sky-lanterns { --air: #2b2a63, #96609a 50%, #f09a7d; --cloud: #e9b3ad; --gloom: 14%; --sun: #fdf0dc }
.sky-fireworks { --air: #2c2560, #a06a9a 50%, #f2b377 85%; --cloud: #f3cfb2; --gloom: 8%; --sun: transparent }

.berth { transition: translate 1.2s ease-in-out }
.shaded { --shade: 38% }
.cloud-sea { fill: var(--cloud, var(--fair-cloud)); animation: roll ease-in-out infinite alternate }
.afloat { animation: bob 5s ease-in-out infinite alternate }

@keyframes bob { from { translate: 0 -2px } to { translate: 0 3px } }
@keyframes roll { to { translate: 90px 0 } }
