.mirror {
  width: min(100%, max(20rem, 100dvh - 9.5rem));
  margin-inline: auto;
  padding: 1.6%;
  border: 0.55rem solid transparent;
  border-radius: 50%;
  background:
    radial-gradient(circle at 30% 20%, #2c4148, #101a1e 70%) padding-box,
    conic-gradient(from 20deg, #8a6420, #f3d488, #9a7228, #e2ba62, #7a571b, #f3d488, #8a6420) border-box;
  box-shadow: 0 1rem 3rem #0009, 0 0 7rem #eab2381f;
}

.disc {
  position: relative;
  border-radius: 50%;
  cursor: grab;
  touch-action: none;
  user-select: none;
}

.disc:active { cursor: grabbing; }
.glass { border-radius: 50%; display: block; width: 100%; aspect-ratio: 1; }
