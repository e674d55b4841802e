canvas { display: block; flex: 1 1 0; width: 100%; min-height: 0 }
.aiming { cursor: pointer }

@media (max-width: 860px) {
  canvas { flex: none; height: clamp(14rem, 35svh, 26rem) }
}
