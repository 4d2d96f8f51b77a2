.stage {
  position: relative;
  height: 100%;
  overflow: hidden;
  background: linear-gradient(#dbe7e2, #f5efd9 75%);
}

.board {
  position: relative;
  display: block;
  width: 100%;
  height: 100%;
  user-select: none;
}
