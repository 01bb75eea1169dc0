.meadow {
  position: relative;
  display: grid;
  min-height: 480px;
  overflow: hidden;
  border-radius: 16px;
}

.layer {
  position: absolute;
  width: 100%;
  height: 100%;
  pointer-events: none;
}
