.stall-buttons { position: absolute; inset: 0; pointer-events: none; }
.stall-buttons button {
  position: absolute;
  width: 12%;
  height: 14%;
  min-height: 0;
  padding: 0;
  border: 0.3cqw dashed transparent;
  border-radius: 28%;
  background: none;
  translate: -50% -52%;
  cursor: pointer;
  pointer-events: auto;
}
.choosing button { border-color: #a8401c70; }
.choosing button[aria-pressed="true"] { border: 0.5cqw solid var(--clay); box-shadow: 0 0 2.5cqw 0.8cqw #ffd76a; }

@media (hover: hover) {
  .stall-buttons button:hover { background: #fffaf040; }
}
