.sky {
  display: block;
  width: 100%;
  height: 100%;
  background: linear-gradient(#6fa9d8, #bcd9e6 50%, #fbdcb4 88%);
}

.berth { transition: translate 1.2s ease-in-out }
.shaded { --shade: 38% }
.cloud-sea { fill: var(--cloud, #fffaf2); animation: roll ease-in-out infinite alternate }
.afloat { animation: bob 5s ease-in-out infinite alternate }

@keyframes bob { from { translate: 0 -2px } to { translate: 0 3px } }
@keyframes roll { to { translate: 90px 0 } }
