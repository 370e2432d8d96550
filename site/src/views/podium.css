.podium {
  --portrait: calc(var(--course-height) * 0.62);
  position: relative;
  display: flex;
  flex: 1;
  align-items: end;
  justify-content: center;
  gap: 4px;
  min-height: var(--course-height);
  overflow: hidden;
  background: radial-gradient(ellipse 40% 130% at 50% 0, #ffeeb044, #0000), #0f6473aa;
}

.place { z-index: 1; display: flex; flex-direction: column; align-items: center; width: min(140px, 31%) }
.place-0 { --medal: var(--gold); --tall: 0.42; order: 2 }
.place-1 { --medal: #d5e3ea; --tall: 0.31; order: 1 }
.place-2 { --medal: #e8a772; --tall: 0.22; order: 3 }

.block {
  width: 100%;
  height: calc(var(--course-height) * var(--tall));
  padding-top: 4px;
  border-radius: 12px 12px 0 0;
  background: linear-gradient(var(--medal), color-mix(in srgb, var(--medal) 75%, var(--deep)));
  color: var(--deep);
  font-size: 15px;
  text-align: center;
}

.holder { width: auto; height: auto; margin-bottom: 4px; padding: 0; scroll-margin-bottom: 48px; opacity: 1; cursor: pointer; animation: land 0.3s ease-out }
.won .holder { --fins: running; cursor: default; animation: cheer 0.5s ease-in-out calc(var(--tall) * -2s) infinite alternate }

.vacancy {
  display: grid;
  place-items: center;
  width: 46px;
  height: 46px;
  margin-bottom: 10px;
  border: 2px dashed var(--medal);
  border-radius: 50%;
  color: var(--medal);
  font-size: 20px;
}

.confetti {
  position: absolute;
  top: 100%;
  width: calc(7px + var(--turn) * 0.4px);
  aspect-ratio: 1;
  border-radius: 50%;
  background: radial-gradient(circle at 30% 30%, #fff, hsl(calc(var(--turn) * 47) 90% 72%) 55%);
  animation: rise calc(4.5s - var(--turn) * 0.08s) linear calc(var(--turn) * -0.61s) infinite;
}

@keyframes land {
  from { translate: 0 -16px; opacity: 0 }
}

@keyframes cheer {
  to { translate: 0 -8px; rotate: 6deg }
}

@keyframes rise {
  to { translate: 14px calc(var(--course-height) * -1.3); opacity: 0.2 }
}
