/* It's fixed, so it moves nothing, and is in view wherever she has scrolled to press Ctrl+Z. */
.undo-message { position: fixed; bottom: 12px; left: 50%; z-index: 4; translate: -50% }

p {
  padding: 7px 12px;
  border-radius: 10px;
  background: #ffd84d;
  box-shadow: 0 2px 12px #0007;
  font-size: 0.9rem;
  font-weight: 700;
  white-space: nowrap;
  animation: appear 250ms ease-out;
}

@keyframes appear { from { scale: 0.8 } }

/* Here the foot of the window is likely to have buttons, and its top the title or the street. */
@media (max-width: 1000px), (max-height: 560px) {
  .undo-message { top: 6px; bottom: auto; left: 6px; translate: none }
}
