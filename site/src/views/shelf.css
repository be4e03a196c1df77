.shelf {
  --opening: 196px;
  --board: 56px;
  --gilt: #f6e3ac;
  display: flex;
  padding: 0;
  overflow: auto hidden;
  overflow-anchor: none;
  scroll-padding-inline: min(30vw, 20rem);
  scrollbar-color: #b08a55 #2a1c12;
  border-top: 10px solid #6b4728;
  color: var(--gilt);
  background:
    linear-gradient(#a87a48, #7d5430 4px, #6b4728 60%, #54361d) 0 var(--opening) / 100% var(--board) no-repeat,
    linear-gradient(#000a, #0000 45%),
    repeating-linear-gradient(90deg, #38261a 0 118px, #2a1c12 118px 120px) local;
}

.decade { display: flex; flex: none }

.bookend {
  display: flex;
  align-items: end;
  justify-content: center;
  height: var(--opening);
  margin: 0;
}

.bookend span {
  height: 116px;
  border-radius: 14px 3px 1px 1px;
  color: #3a280c;
  background: linear-gradient(90deg, #a98436, #ecd28a 40%, #b58f3e);
  font: bold 22px/34px var(--font-heading);
  text-align: center;
  writing-mode: vertical-rl;
}

.bay { flex: none; height: calc(var(--opening) + var(--board)) }
.months { display: flex; height: calc(var(--opening) + 25px); padding-inline: 7px }
.month { flex: none }
.month.outside { opacity: 0.45 }
.things { display: flex; align-items: end; justify-content: center; height: var(--opening) }

.silent { margin: auto; font: italic 14px var(--font-heading); opacity: 0.6; writing-mode: vertical-rl }

.month-name {
  display: block;
  margin-top: 6px;
  border-left: 1px solid #0004;
  font-size: 10.5px;
  line-height: 14px;
  text-align: center;
}

.plate {
  position: sticky;
  left: 7px;
  display: block;
  width: 46px;
  min-height: 0;
  margin-inline: 7px;
  padding: 0;
  border-radius: 2px;
  color: #33230a;
  background: linear-gradient(#ecd28a, #c09a48);
  box-shadow: 0 1px 2px #0008;
  font: bold 14px/24px var(--font-heading);
  text-align: center;
}

.slot {
  display: flex;
  flex: none;
  flex-direction: column;
  align-items: center;
  gap: 0;
  min-width: 0;
  padding: 0 0.5px;
  border-radius: 2px;
  color: inherit;
  background: none;
  transition: translate 120ms;
}

.slot:hover { translate: 0 -5px }
.slot[aria-pressed="true"] { translate: 0 -14px; filter: brightness(1.25) drop-shadow(0 0 6px #ffe9b088) }
.slot:focus-visible, .plate:focus-visible { outline: 2px solid #fff }

.spine {
  display: flex;
  flex-direction: column;
  align-items: center;
  gap: 6px;
  width: 100%;
  height: calc(var(--tall, 142px) + var(--wear, 2) * 1.2px);
  padding-block: 22px 20px;
  overflow: hidden;
  border-radius: 3px 3px 1px 1px;
  font: 15px/1 var(--font-heading);
  font-variant-numeric: lining-nums;
  white-space: nowrap;
}

.spine.weekly { --tall: 158px; font-size: 12px }
.spine.fortnightly { --tall: 150px; font-size: 13px }
.spine.quarterly { --tall: 128px }
.spine .long { overflow: hidden; text-overflow: ellipsis; font-size: 12px; writing-mode: vertical-rl }
.spine small { margin-top: auto; color: inherit; font-size: 11px; opacity: 0.9 }
.spine em { padding: 2px; border-radius: 2px; color: #33230a; background: #f4ecd6; font: 10px/1 var(--font-sans) }

.held {
  --shade: #0000;
  --bands: var(--gilt) 1px, #0000 1px 3px, var(--gilt) 3px;
  background:
    linear-gradient(90deg, #0005, #fff2 25%, #0000 60%, #0005),
    linear-gradient(var(--bands)) 0 10px / 100% 4px no-repeat,
    linear-gradient(var(--bands)) 0 calc(100% - 9px) / 100% 4px no-repeat,
    linear-gradient(var(--shade), var(--shade)),
    var(--cloth);
}

.held.odd { --shade: #0003 }
.held.duplicated { box-shadow: 0 -6px 0 -2px color-mix(in srgb, var(--cloth), #fff 30%) }
.lost { border: 1.5px dashed #ffb9a3; color: #ffd9cc; background: linear-gradient(#ff9c7e30, #ff9c7e08) }

.known {
  border: 2px solid #ffb9a3;
  color: #fff1eb;
  background: repeating-linear-gradient(135deg, #ff9c7e4d 0 3px, #ff9c7e14 3px 7px);
}

.pause-card {
  display: grid;
  width: 70px;
  padding-block: 8px;
  border-radius: 2px 2px 0 0;
  color: #453a28;
  background: linear-gradient(#f6efdd, #d9ceb2);
  font-size: 11.5px;
  text-align: center;
}

.pause-card i { font: italic 16px/1.2 var(--font-heading) }

.unprinted-card {
  display: grid;
  gap: 3px;
  width: 102px;
  padding: 8px 5px;
  border-radius: 2px 2px 0 0;
  color: #f1f4f8;
  background: linear-gradient(#59647a, #3d4657);
  font-size: 11.5px;
  line-height: 1.25;
  text-align: center;
  white-space: normal;
}

.unprinted-card i { font: italic 15px/1.2 var(--font-heading) }
.unprinted-card b { border-radius: 2px; color: #33230a; background: var(--mistaken) }
.unprinted-card .reason { display: -webkit-box; overflow: hidden; overflow-wrap: anywhere; -webkit-box-orient: vertical; -webkit-line-clamp: 6 }

.slip, .flag {
  width: 13px;
  border-radius: 3px 3px 0 0;
  color: #33230a;
  background: var(--mistaken);
  font: bold 12px/18px var(--font-sans);
  text-align: center;
}

.slip { height: 168px }

@media (prefers-reduced-motion) { .slot { transition: none } }
